import ../catalog { puzzles }

test "in every park the boards are in the picture, and none covers another" {
  frame = each(Frame.wide, Frame.tall)
  for puzzle in puzzles {
    corners = puzzle.park.layout.posts.map(post => frame.corner(post))
    for sign, a in corners {
      expect 0.0 < a.x and a.x + board_width < frame.width
      expect 0.0 < a.y and a.y + board_height + leg_height < frame.gateway().y
      for b in corners[..sign] {
        expect (a.x - b.x).abs() > board_width or (a.y - b.y).abs() > board_height + leg_height
      }
    }
  }
}
