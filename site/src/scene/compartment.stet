// The sleeper compartment, which sways as the train runs.
import ./landscape { Landscape }
import ./traveler { Traveler }

pub view Compartment() {
  <svg
    class="scene"
    viewBox="0 0 900 300"
    preserveAspectRatio="xMidYMid slice"
    role="img"
    aria-label="A traveler plays a harmonica in the top bunk of a sleeper car"
  >
    <Paints/>
    <Landscape/>
    <g class="car">
      <Wall/>
      <Curtains/>
      <Luggage/>
      <Traveler/>
      <Bunk/>
      <Lamp/>
    </g>
  </svg>
}

view Paints() {
  <defs>
    <radialGradient id="paneling" gradientUnits="userSpaceOnUse" cx="330" cy="90" r="560">
      <stop offset="0" stop-color="#7a4a2c"/>
      <stop offset="0.45" stop-color="#3f2620"/>
      <stop offset="1" stop-color="#1a1522"/>
    </radialGradient>
    <radialGradient id="lamplight">
      <stop offset="0" stop-color="#ffd98c" stop-opacity="0.55"/>
      <stop offset="0.35" stop-color="#ffb85c" stop-opacity="0.16"/>
      <stop offset="1" stop-color="#ffb85c" stop-opacity="0"/>
    </radialGradient>
  </defs>
}

// The window is a hole in the wall, through which the landscape shows.
view Wall() {
  <path
    fill="url(#paneling)"
    fill-rule="evenodd"
    d="M-40-40H940V340H-40ZM560 44H836Q862 44 862 70V214Q862 240 836 240H560Q534 240 534 214V70Q534 44 560 44Z"
  />
  for x in 18..470 by 78 {
    <rect class="panel" x={x} y="40" width="62" height="190" rx="4"/>
  }
  <path class="ceiling" d="M-40-40H940V22H-40Z"/>
  <path class="brass" d="M-40 22H940"/>
  <rect class="frame" x="534" y="44" width="328" height="196" rx="26"/>
  <path class="glint" d="M640 48H690L600 236H560ZM704 48H716L626 236H614Z"/>
  <rect class="wood" x="560" y="252" width="276" height="10" rx="4"/>
  <g class="tea">
    <path class="steam" d="M762 216q-6-8 0-15t0-15M772 216q-6-8 0-15"/>
    <path fill="#b4622c" d="M754 222h26l-3 30h-20z"/>
    <path class="brass" d="M755 236h24M756 251h22M779 230q13 0 11 9t-12 8"/>
  </g>
}

view Curtains() {
  <path class="brass" d="M512 36H884"/>
  <g class="curtain">
    <path d="M516 36H580Q574 130 534 172Q548 220 544 262H514Q510 210 520 172Q510 110 516 36Z"/>
    <path class="fold" d="M536 38Q536 120 525 168M558 38Q554 120 529 168M527 178Q532 220 528 260"/>
    <path class="brass" d="M518 173H537"/>
  </g>
  <g class="curtain">
    <path d="M880 36H816Q822 130 862 172Q848 220 852 262H882Q886 210 876 172Q886 110 880 36Z"/>
    <path class="fold" d="M860 38Q860 120 871 168M838 38Q842 120 867 168M869 178Q864 220 868 260"/>
    <path class="brass" d="M859 173H878"/>
  </g>
}

view Luggage() {
  <path class="brass" d="M24 84H112M36 84l-6 14M100 84l6 14"/>
  <rect x="30" y="50" width="76" height="32" rx="5" fill="#35505a"/>
  <path class="strap" d="M46 52v28M90 52v28M60 48v-4h16v4"/>
  <circle cx="68" cy="67" r="7" fill="#d9c9a0"/>
}

view Bunk() {
  <rect x="-40" y="250" width="530" height="90" fill="#120e18"/>
  <path class="sheet" d="M-40 222H478q10 0 10 10v6H-40Z"/>
  <rect class="wood" x="-40" y="234" width="536" height="22" rx="5"/>
  <path class="strap" d="M482 22V240"/>
  <circle cx="482" cy="245" r="4" fill="#d0a24e"/>
  <path class="ladder" d="M380 232V340M432 232V340M380 274H432M380 306H432"/>
}

view Lamp() {
  <g class="lamp">
    <circle cx="330" cy="76" r="190" fill="url(#lamplight)"/>
    <path class="brass" d="M330 22V50"/>
    <circle cx="330" cy="74" r="9" fill="#fff3cf"/>
    <path fill="#2f6b55" d="M304 74Q306 50 330 48Q354 50 356 74Z"/>
    <path class="brass" d="M304 74H356"/>
  </g>
}
