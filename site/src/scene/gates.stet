// The railings and the gates, and the visitors who wait outside until the park is lawful.
import ../layout { Post }
import ./geometry { Frame, Point }

const half_gateway = 70.0
const visitor_count = 10

pub view Gates(frame: Frame, is_open: Bool) {
  gateway = frame.gateway()

  <g
    id="gates"
    class.open={is_open}
    transform="translate({gateway.pair()})"
    role="img"
    aria-label={if is_open { "The gates are open" } else { "The gates are shut" }}
  >
    <rect class="pavement" x={-gateway.x} width={frame.width} height={frame.height - gateway.y}/>
    <path class="pavement" d="M-70 1q14-46 70-46t70 46z"/>
    for side in [-1, 1] {
      <g transform="scale({side} 1) translate({half_gateway} 0)"><HalfFence length={gateway.x}/></g>
    }
    <path class="iron" d="M-80-66Q0-122 80-66"/>
    <rect class="plaque" x="-52" y="-110" width="104" height="29" rx="14.5"/>
    <text y="-89.5">
      if is_open { "OPEN" } else { "CLOSED" }
    </text>
    <path class="seal" d="M-76-52L76-14M-76-14L76-52"/>
  </g>
}

// The hinge is at the origin, with the gate to its left and the railings to its right.
view HalfFence(length: F64) {
  <path class="iron" d="M0-30H{length}M0-13H{length}"/>
  for bar in 2..(length / 14.0).to_int_clamped(0, 100) {
    <path class="iron" d="M{bar * 14} -8V-40"/>
  }
  <rect class="stone" y="-9" width={length} height="11"/>
  <path
    class="iron leaf"
    d="M0-6H-69V-68Q-30-66 0-48M0-34H-69M-14-6V-55M-28-6V-61M-42-6V-65M-56-6V-67"
  />
  <rect class="stone" y="-64" width="22" height="67" rx="2"/>
  <rect class="stone" x="-3" y="-68" width="28" height="7" rx="2"/>
  <circle class="lamp" cx="11" cy="-77" r="9"/>
}

pub view Visitors(frame: Frame, posts: List<Post>, are_admitted: Bool) {
  gateway = frame.gateway().plus(0.0, 30.0)

  <g class="visitors" class.admitted={are_admitted} aria-hidden="true">
    for visitor in 0..visitor_count {
      // A visitor walks along the pavement to the gateway, and from there into the park.
      along = if are_admitted { 0.0 } else { place_in_line(visitor) }
      spot = if are_admitted { spot_for(visitor, frame, posts) } else { gateway }
      <g
        class="stroll"
        style.transform="translate({spot.x}px, {spot.y}px)"
        style.--turn="{visitor}"
      >
        <g class="shuffle" style.transform="translateX({along}px)"><Visitor number={visitor}/></g>
      </g>
    }
  </g>
}

fn place_in_line(visitor: Int) -> F64 {
  distance = F64(104 + visitor * 17 + visitor % 3 * 5)
  if visitor % 2 == 0 { distance } else { -distance }
}

// The first visitors go to read the signs, and the rest stay on the grass inside the gates.
fn spot_for(visitor: Int, frame: Frame, posts: [Post]) -> Point {
  post = posts.get(visitor) else return frame.gateway().plus(place_in_line(visitor), -50.0)
  frame.foot(post).plus(if visitor % 2 == 0 { -66.0 } else { 62.0 }, 58.0)
}

view Visitor(number: Int) {
  <g
    class="visitor look-{number % 5}"
    transform="scale({if number % 3 == 2 { 0.72 } else { 1.0 }})"
  >
    if number % 3 == 2 {
      <path class="string" d="M8-20q8-16 5-38"/>
      <ellipse class="balloon" cx="13" cy="-68" rx="10" ry="12"/>
    }
    <path class="legs" d="M-3.5-12V-2M3.5-12V-2"/>
    <path class="coat" d="M-10-9q0-25 10-25t10 25z"/>
    <circle class="head" cy="-39" r="8"/>
    <path class="hair" d="M-8.5-38a8.5 9.5 0 1 1 17 0q-3-6-8.5-6t-8.5 6z"/>
  </g>
}
