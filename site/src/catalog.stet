// Every park, in the order that they're meant to be played.
import ./parks/early
import ./parks/late
import ./parks/middle
import ./puzzle { Puzzle }

pub const puzzles: List<Puzzle> = [
  early.welcome_green(),
  early.duck_pond(),
  early.gadsby_garden(),
  middle.paintbox_meadow(),
  middle.yardstick_walk(),
  middle.gossip_corner(),
  middle.hedge_maze(),
  late.topiary_terrace(),
  late.odd_one_out(),
  late.moon_garden(),
  late.royal_park(),
]
