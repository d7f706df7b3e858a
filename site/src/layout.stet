// What a park looks like, whatever its signs say. A sign is known by its index in `posts`.
import ./vocabulary { Sense }

pub table Color | sense: Sense {
  red           | :red
  blue          | :blue
  green         | :green
  yellow        | :yellow
}

pub table Ground | sense: Sense | place: Str {
  lawn           | :lawn        | "on the lawn"
  pond           | :pond        | "in the pond"
  flowers        | :flowers     | "in the flowers"
}

// The grid has five columns and three rows, and a sign is two of each in size.
pub data Post { color: Color, ground: Ground, column: Int, row: Int }

pub data Layout { posts: List<Post>, paths: List<(Int, Int)> }

// Two signs are neighbors if a path joins them.
pub fn Layout.are_neighbors(self, a: Int, b: Int) -> Bool {
  claim result == any (from, to) in @paths { (from == a and to == b) or (from == b and to == a) }

  @paths.has((a, b)) or @paths.has((b, a))
}
