// The cliff and the country round it. It has an SVG to itself, so that it isn't painted again
// whenever the climber moves.
import ./frame
import ./terrain

const far_ridge = terrain.ridge(2, 4300, 1100)
const middle_ridge = terrain.ridge(7, 2700, 700)
const near_ridge = terrain.ridge(4, 1200, 350)
const stars = terrain.stars()

// Each pine is an x, a y and a scale.
const pines: List<(Int, Int, F64)> = [
  (-4300, 0, 1.5), (-3300, 0, 1.1), (-2300, 0, 1.7), (-1650, 0, 1.15), (-1050, -60, 0.8),
  (9250, -60, 0.9), (9800, 0, 1.55), (10_600, 0, 1.1), (11_700, 0, 1.6),
]

const summit_pines: List<(Int, Int, F64)> = [
  (420, 8480, 0.36), (760, 8480, 0.27), (7500, 8480, 0.33),
]

pub view Scenery() {
  <svg class="scenery" viewBox={frame.view_box} aria-hidden="true">
    <defs>
      <linearGradient id="sky" gradientUnits="userSpaceOnUse" x1="0" y1="-9600" x2="0" y2="-3200">
        <stop class="zenith" offset="0"/>
        <stop class="horizon" offset="1"/>
      </linearGradient>
      <linearGradient id="dusk" x1="0" y1="0" x2="0.35" y2="1">
        <stop class="sunlit" offset="0"/>
        <stop class="shaded" offset="1"/>
      </linearGradient>
    </defs>
    <rect fill="url(#sky)" x="-30000" y="-30000" width="68000" height="30000"/>
    <path class="stars" d={stars}/>
    <circle class="halo" cx="-1150" cy="-6700" r="900"/>
    <circle class="sun" cx="-1150" cy="-6700" r="430"/>
    <path
      class="clouds"
      d="M8500,-7500h1500M9100,-7730h1500M-3400,-8000h1500M-2700,-8230h1100M11400,-6400h1500"
    />
    <path class="far" d={far_ridge}/>
    <path class="middle" d={middle_ridge}/>
    <path class="near" d={near_ridge}/>
    <Cliff/>
    <Ground/>
  </svg>
}

view Cliff() {
  for (x, y, scale) in summit_pines key x { <Pine x={x} y={y} scale={scale}/> }
  <path class="shade-2" d={terrain.outline}/>
  for shade, path in terrain.facets key shade { <path class="shade-{shade}" d={path}/> }
  <path class="cracks" d={terrain.cracks}/>
  <path fill="url(#dusk)" d={terrain.outline}/>
  <path class="turf" d={terrain.rim}/>
}

view Ground() {
  for (x, y, scale) in pines key x { <Pine x={x} y={y} scale={scale}/> }
  <path
    class="meadow"
    d="M-30000,0H-3000Q-1000,-110 1000,-30T5000,-20T9000,-50T13000,0H38000V30000H-30000Z"
  />
  <path
    class="boulder"
    d="M7250,110l90,-300l260,-130l250,150l110,280ZM7900,170l70,-190l210,-30l110,220ZM-250,130l100,-240l250,-50l150,290Z"
  />
  <path
    class="tufts"
    d="M900,200l-40,-90m40,90v-120m0,120l50,-90M2900,290l-40,-90m40,90v-120m0,120l50,-90M5300,220l-40,-90m40,90v-120m0,120l50,-90M6700,320l-40,-90m40,90v-120m0,120l50,-90"
  />
}

view Pine(x: Int, y: Int, scale: F64) {
  <g transform="translate({x} {-y}) scale({scale})">
    <path class="trunk" d="M-45,80V-400H45V80Z"/>
    <path
      class="needles"
      d="M-480,-260L-190,-760H-360L-120,-1220H-240L0,-1800L240,-1220H120L360,-760H190L480,-260Z"
    />
  </g>
}
