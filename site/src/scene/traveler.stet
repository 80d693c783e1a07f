// The traveler in the top bunk, who does whatever the player does.
import ../state/player

pub view Traveler() {
  <g class="traveler" class.cupped={player.is_cupped} data-breath={player.now.breath?.name}>
    <path class="pillow" d="M28 226Q10 170 44 124Q84 112 116 140L126 226Z"/>
    <path class="sweater" d="M84 226Q76 168 116 150H158Q196 170 214 226Z"/>
    <Legs/>
    <Head/>
    <Hands/>
    <Music/>
  </g>
}

view Legs() {
  <path class="sock" d="M414 222L420 196Q424 172 438 170Q452 172 448 192L444 224Z"/>
  <path
    class="blanket"
    d="M140 228Q160 196 212 196Q250 150 292 140Q316 136 334 160Q368 200 424 198L432 228Z"
  />
  <path
    class="stripe"
    d="M222 188Q240 208 238 226M300 142Q292 190 304 226M372 194Q364 210 370 226"
  />
}

view Head() {
  <path class="skin" d="M126 132h26v24q-13 9-26 0z"/>
  <path class="hair" d="M108 96Q96 128 114 144L136 126V96Z"/>
  <path
    class="skin"
    d="M116 100Q140 80 168 98L171 110L179 120L171 124Q172 146 150 147Q120 146 116 120Z"
  />
  <path class="hair" d="M110 98H134Q132 110 124 114L114 128Z"/>
  <circle class="skin" cx="126" cy="119" r="6"/>
  <circle class="cheek" cx="152" cy="127" r="8"/>
  <path class="eye" d="M152 111q6 5 12 0"/>
  <path class="cap" d="M106 98Q108 64 140 66Q166 68 170 92Z"/>
  <path class="brim" d="M107 101L169 93"/>
  <circle class="bobble" cx="130" cy="62" r="8"/>
}

// The harmonica slides back past the lips as the player goes up the holes.
view Hands() {
  slide = F64(player.lips.first + player.lips.last - 11)

  <path class="arm far" d="M150 168L218 188L210 150"/>
  <g class="held" style.translate="{-0.9 * slide}px {0.25 * slide}px">
    <path class="skin far-hand" d="M200 152Q196 126 204 108Q212 100 219 110Q226 132 220 152Z"/>
    <g transform="rotate(-8 184 133)">
      <rect x="160" y="126" width="50" height="14" rx="3" fill="#dfe4ec"/>
      <rect x="159" y="130" width="52" height="6" fill="#6b3d22"/>
      <path class="holes" d="M163 133H208"/>
    </g>
    <path
      class="skin"
      d="M176 158Q172 142 184 138L202 136Q208 140 202 144L196 146Q198 156 192 162Z"
    />
  </g>
  <path class="arm" d="M120 172L164 208L184 164"/>
  <path class="cuff" d="M175 158l19 8"/>
}

// Notes drift away on a blow, and are pulled in on a draw.
view Music() {
  <g class="music">
    for i in 0..4 {
      <g class="note" style.animation-delay="{-450 * i}ms">
        <path
          transform="translate(222 {120 - 9 * (i % 2)})"
          d="M0 0a5 4 0 1 0 4 3V-9q6 1 6 8q4-10-6-14h-2V0z"
        />
      </g>
    }
  </g>
}
