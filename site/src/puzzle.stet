// A park, with the name, weather and hints that it's presented with.
import ./layout { Layout, Post }
import ./park { Park }
import ./words { split_words }

pub type Weather = morning | noon | autumn | dusk | night

// Progress is saved under `key`, since parks that players build may share a name.
pub data Puzzle {
  key: Text,
  name: Text,
  welcome: Text,
  weather: Weather,
  park: Park,
  hints: List<Text>,
}

// A sign of one of the eleven, as it's written in parks/.
pub data PuzzleSign { post: Post, original: Text, passed: Text, hint: Text }

// `paths` numbers the signs from 1, as the page does. The eleven are constants, so one that the
// inspector refuses stops the build.
pub fn build(
  name: Str,
  welcome: Str,
  weather: Weather,
  paths: [(Int, Int)],
  signs: [PuzzleSign],
) -> Puzzle {
  layout = Layout {
    posts: signs.map(sign => sign.post),
    paths: paths.map(((a, b)) => (a - 1, b - 1)),
  }

  originals = signs.map(sign => split_words(sign.original))
  passed = signs.map(sign => split_words(sign.passed))
  park = Park.approve(layout, originals, passed) catch flaw {
    match flaw {
      :miscounted => panic("{name} has the wrong number of wordings")
      :unreadable(sign) => panic("in {name}, the inspector can't read sign {sign + 1}")
      :unfaithful(sign) =>
        panic("in {name}, the passed wording of sign {sign + 1} changes its order")
      :unlawful(sign) => panic("in {name}, the passed wording of sign {sign + 1} breaks an order")
    }
  }

  Puzzle { key: name, name, welcome, weather, park, hints: signs.map(sign => sign.hint) }
}
