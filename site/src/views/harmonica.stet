// The harmonica as its player sees it, with their lips on it and their hands behind it.
import ../rules/harp { hole_count }
import ../rules/mouth { max_width }
import ../rules/pose { band_height, comb_height }
import ../state/player

pub view Harmonica() {
  <div class="harmonica" class.cupped={player.is_cupped}>
    <Hand side="left"/>
    <Hand side="right"/>
    <div class="cover" aria-hidden="true">
      for width in reverse 2..=max_width {
        <div
          class="band scaled"
          class.chosen={player.lips.width() == width}
          style.--height="{band_height}"
        >
          "{width} holes"
        </div>
      }
      <div class="engraving">"Night Train"</div>
    </div>
    <div class="comb scaled" style.--height="{comb_height}">
      for number in 1..=hole_count {
        breath = player.tones.first_where(tone => tone.hole == number)?.breath
        <div class="hole" data-breath={breath?.name} class.covered={player.lips.covers(number)}>
          "{number}"
        </div>
      }
      <Lips/>
    </div>
  </div>
}

view Lips() {
  <div
    class="lips"
    style.left="{(player.lips.first - 1) * 100 / hole_count}%"
    style.width="{player.lips.width() * 100 / hole_count}%"
  >
    <svg viewBox="0 0 100 100" preserveAspectRatio="none" aria-hidden="true">
      <path
        class="upper"
        d="M-4 52C2 20 24 -2 40 1Q46 2 50 7Q54 2 60 1C76 -2 98 20 104 52L97 52C96 26 84 22 50 23C16 22 4 26 3 52Z"
      />
      <path
        class="lower"
        d="M-4 51C2 86 22 103 50 103C78 103 98 86 104 51L97 51C96 76 84 79 50 79C16 79 4 76 3 51Z"
      />
    </svg>
  </div>
}

// The fingers show over the far edge of the cover, and meet in the middle when they're cupped.
view Hand(side: Literal) {
  <svg class="hand {side}" viewBox="0 0 220 70" aria-hidden="true">
    <path d="M0 70C4 34 30 12 74 8L160 4C176 4 178 20 162 22L70 70Z"/>
    <path d="M40 70C48 38 70 24 100 21L190 17C206 17 208 33 192 35L110 70Z"/>
    <path d="M70 70C78 46 96 37 120 35L204 32C222 32 222 50 206 51L150 70Z"/>
  </svg>
}
