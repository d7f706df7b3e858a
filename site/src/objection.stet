// Finds what's wrong with a sentence that fits the patterns, but says something else in English.
import ./audience { count_fitting, split_naming }
import ./layout { Layout }
import ./parser { Token }

// `phrase` has the words that are to blame.
pub type Objection = not_one_sign(phrase: List<Text>, count: Int)

pub fn find_objection(sentence: [Token], layout: Layout, speaker: Int) -> Objection? {
  naming = split_naming(sentence)
  for group in [naming.first, naming.second] {
    if not speaks_of_one_sign(group) { continue }
    count = count_fitting(group, layout, speaker)
    if count != 1 { return :not_one_sign(group.map(token => token.word), count) }
  }

  none
}

// "The red sign" and "my neighbor" do, but "a red sign" is any of them. Only the first noun counts,
// since "signs near this sign" has two.
fn speaks_of_one_sign(group: [Token]) -> Bool {
  noun = group.first_where(token => token.sense is :sign | :signs | :neighbors | :those)
    else return false
  (noun.sense == :sign or noun.word is "neighbor" | "neighbour")
    and group[0].word is not "a" | "an" | "any" | "each" | "every"
}
