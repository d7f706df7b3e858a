// Every park, in the order that they're meant to be played.
import ./parks/early
import ./puzzle { Puzzle }

pub const puzzles: List<Puzzle> = [early.welcome_green(), early.duck_pond(), early.gadsby_garden()]
