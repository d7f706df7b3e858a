// Where things stand in the picture, in SVG units.
import ../layout { Post }

pub const board_width = 256.0
pub const board_height = 138.0
pub const header_height = 30.0
pub const leg_height = 32.0

pub data Point { x: F64, y: F64 }

// On a phone the park is turned on its side, so that its signs stay large enough to read.
pub table Frame | width: F64 | height: F64 {
  wide          | 960.0      | 690.0
  tall          | 590.0      | 940.0
}

// Where a sign meets the ground.
pub fn Frame.foot(self, post: Post) -> Point {
  (column, row) = (F64(post.column), F64(post.row))
  match self {
    :wide => Point { x: 156.0 + 162.0 * column, y: 236.0 + 132.0 * row }
    :tall => Point { x: 146.0 + 149.0 * row, y: 236.0 + 128.5 * column }
  }
}

// The top left corner of a sign's board.
pub fn Frame.corner(self, post: Post) -> Point {
  foot = @foot(post)
  Point { x: foot.x - board_width / 2.0, y: foot.y - leg_height - board_height }
}

// The middle of the gateway, on the ground.
pub fn Frame.gateway(self) -> Point { Point { x: @width / 2.0, y: @height - 38.0 } }

pub fn Point.plus(self, x: F64, y: F64) -> Point { Point { x: @x + x, y: @y + y } }

// As a path or a transform writes it.
pub fn Point.pair(self) -> Text { "{@x.to_fixed(1)} {@y.to_fixed(1)}" }

pub fn Point.distance(self, other: Point) -> F64 { (other.x - @x).hypot(other.y - @y) }

pub fn Point.toward(self, other: Point, step: F64) -> Point {
  share = step / max(@distance(other), 1.0)
  @plus((other.x - @x) * share, (other.y - @y) * share)
}
