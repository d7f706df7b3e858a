// The landscape, and the paths and grounds that sentences can refer to.
import random
import ../layout { Ground }
import ./geometry { Frame, Point }

const horizon = 138.0

pub view Backdrop(frame: Frame) {
  width = frame.width

  <linearGradient id="sky" x2="0" y2="1">
    <stop class="zenith"/>
    <stop class="haze" offset="1"/>
  </linearGradient>
  <rect width={width} height={horizon} fill="url(#sky)"/>
  <circle class="sun" cx={width * 0.87} cy="36" r="22"/>
  for at, share in [0.08, 0.36, 0.7] key at {
    <g transform="translate({width * share} {50.0 - share * 22.0})">
      <path
        class="cloud"
        d="M0 0a11 11 0 0 1 9-17 18 18 0 0 1 33-5 13 13 0 0 1 20 6 8 8 0 0 1 1 16z"
      />
    </g>
  }
  <path class="hill" d="M0 104Q140 56 320 98T660 92T960 84V150H0Z"/>
  <rect class="grass" y={horizon} width={width} height={frame.height - horizon}/>
  for at, tuft in scatter(70, width, frame.gateway().y - horizon - 30.0) key at {
    <path class="tuft" d="M{tuft.plus(0.0, horizon + 20.0).pair()}l-4-6m7 6v-9m3 9l4-6"/>
  }
  for at, tree in scatter(16, 26.0, 16.0) key at {
    <Tree at={tree.plus(F64(at) * 63.0 - 6.0, horizon)} size={0.75 + tree.y / 36.0}/>
  }
}

// The same points every time, so that the grass doesn't move.
fn scatter(count: Size, width: F64, height: F64) -> List<Point> {
  var dice = random.new(7)
  List.filled_by(count, _ => Point { x: dice.float() * width, y: dice.float() * height })
}

view Tree(at: Point, size: F64) {
  <g transform="translate({at.pair()}) scale({size})">
    <rect class="trunk" x="-3" y="-22" width="6" height="24" rx="2"/>
    <path class="crown" d="M-16-14a15 15 0 0 1-6-27 22 22 0 0 1 44 0 15 15 0 0 1-6 27z"/>
    <circle class="crown-light" cx="6" cy="-44" r="12"/>
  </g>
}

// A path bends, so that it meets each patch of ground from the side and not from behind the board.
pub view Footpath(from: Point, to: Point) {
  bend = (to.x - from.x) * 0.6
  curve = "M{from.pair()}C{from.plus(bend, 0.0).pair()} {to.plus(-bend, 0.0).pair()} {to.pair()}"

  <g class="footpath">
    <path class="verge" d={curve} transform="translate(0 3)"/>
    <path class="gravel" d={curve}/>
    <path class="steps" d={curve}/>
  </g>
}

// The ground that a sign stands in.
pub view GroundPatch(ground: Ground, at: Point) {
  <g class="plot plot-{ground.name}" transform="translate({at.plus(0.0, 4.0).pair()})">
    <ellipse class="rim" rx="104" ry="33"/>
    match ground {
      :lawn => <Lawn/>
      :pond => <Pond/>
      :flowers => <FlowerBed/>
    }
  </g>
}

view Lawn() {
  <ellipse class="mown" rx="98" ry="28"/>
  <path
    class="tuft"
    d="M-76 6l-4-6m7 6v-9m3 9l4-6M-6 16l-4-6m7 6v-9m3 9l4-6M66 10l-4-6m7 6v-9m3 9l4-6"
  />
}

view Pond() {
  <ellipse class="water" rx="98" ry="28"/>
  <path class="ripple" d="M-62 2q15 8 30 0M32 2q15 8 30 0M-86 6q6 4 12 0M58 15q7 4 14 0"/>
  <g class="duck">
    <path fill="#fffdf4" d="M-16 6q8 5 16 2a7 7 0 1 1 9 0q4 12-11 12-12 0-14-14z"/>
    <path fill="#f29a2e" d="M11 0l7 2.5-7 2.5z"/>
    <circle fill="#24211c" cx="6.5" cy="1" r="1.2"/>
  </g>
}

view FlowerBed() {
  <ellipse class="soil" rx="98" ry="28"/>
  for at in 0..19 {
    x = F64(at - 9) * 9.6
    y = (1.0 - x * x / 9000.0) * F64([-8, 21, 7][at % 3])
    <g transform="translate({x} {y})">
      <path class="stem" d="M0 3V-9M0 2l-5-5M0 2l5-5"/>
      <path class="petals-{at % 4}" d="M-5.5-19l3 3 2.5-4 2.5 4 3-3q1 12-5.5 12t-5.5-12z"/>
    </g>
  }
}
