// Every park, in the order that they're meant to be played.
import ./parks/early
import ./parks/middle
import ./puzzle { Puzzle }

pub const puzzles: List<Puzzle> = [
  early.welcome_green(),
  early.duck_pond(),
  early.gadsby_garden(),
  middle.paintbox_meadow(),
  middle.yardstick_walk(),
  middle.gossip_corner(),
  middle.hedge_maze(),
]
