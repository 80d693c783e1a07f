// The country that slides past the window. Each layer repeats every 400 units, so it can loop.
import random
import ../state/course

data Star { x: Int, y: Int, radius: F64 }

const stars = scatter_stars()

fn scatter_stars() -> List<Star> {
  var rng = random.new(7)
  List.filled_by(46, _ => {
    Star { x: 540 + rng.below(320), y: 46 + rng.below(120), radius: 0.5 + 0.8 * rng.float() }
  })
}

pub view Landscape() {
  <g class="landscape" data-hours={course.hours_passed}>
    <Sky/>
    <Country/>
  </g>
}

view Sky() {
  <defs>
    <linearGradient id="sky" x2="0" y2="1">
      <stop class="zenith" offset="0.1"/>
      <stop class="horizon" offset="0.75"/>
    </linearGradient>
  </defs>
  <rect x="510" y="24" width="380" height="240" fill="url(#sky)"/>
  <g class="stars">
    for i, star in stars key i { <circle cx={star.x} cy={star.y} r={star.radius}/> }
  </g>
  <g class="moon" style.translate="{20 * course.hours_passed}px {course.hours_passed.pow(2) * 2}px">
    <circle cx="640" cy="92" r="30" opacity="0.08"/>
    <circle cx="640" cy="92" r="17"/>
    <path d="M632 86a3 3 0 1 0 .1 0M646 93a4 4 0 1 0 .1 0M636 99a2 2 0 1 0 .1 0" fill="#d3cfba"/>
  </g>
  <g class="sun">
    <circle cx="670" cy="138" r="46" opacity="0.25"/>
    <circle cx="670" cy="138" r="26"/>
  </g>
}

view Country() {
  <Layer class="mountains">
    <path d="M0 180L44 150L78 168L132 128L176 164L214 146L268 178L322 142L362 166L401 180V264H0Z"/>
  </Layer>
  <Layer class="hills">
    <path d="M0 204Q60 176 130 198T270 196T401 204V264H0Z"/>
    for x in [36, 52, 66, 228, 244, 350] { <path d="M{x} 172l9 22h-4l7 14h-24l7-14h-4z"/> }
    <path d="M146 206v-14l12-9l12 9v14z"/>
    <rect x="154" y="193" width="6" height="6" fill="#ffcf73"/>
  </Layer>
  <Layer class="poles">
    <path d="M0 228H401V264H0ZM197 70h6V230h-6zM182 82h36v4h-36z"/>
    <path class="wire" d="M-200 82Q0 122 200 82M-200 92Q0 136 200 92"/>
  </Layer>
}

view Layer(children: view(), ...g) {
  <g ...>
    for x in [500, 900, 1300] { <g transform="translate({x} 0)">children()</g> }
  </g>
}
