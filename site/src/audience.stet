// The signs that an order is for, and how to read them from the words that describe them.
import ./layout { Color, Ground, Layout }
import ./parser { Token, says }
import ./vocabulary { Sense }

pub type Topic = signs | colors | numbers

pub fn Topic.is_raised_by(self, word: Str) -> Bool {
  senses: List<Sense> = match self {
    :signs => [:signs, :sign]
    :colors => [:colors, :red, :blue, :green, :yellow]
    :numbers => [:numbers, :number, :ordinal]
  }

  senses.any(sense => sense.has(word))
}

// A sign's paint and place never change, so `signs` just lists those that are meant, in order. That
// makes "red signs" and "my neighbors" equal wherever they're the same signs. What a sign mentions
// changes as it's reworded, so `topic` is kept as a condition.
pub data Audience { signs: List<Int>, topic: Topic? = none }

pub fn Audience.includes(self, sign: Int, words: [Text]) -> Bool {
  // An order never reaches a sign that it doesn't name, and one word is enough to raise its topic.
  claim result
    == (@signs.has(sign) and match @topic {
      none => true
      some(topic) => any word in words { topic.is_raised_by(word) }
    })

  if not @signs.has(sign) { return false }
  topic = @topic else return true
  words.any(word => topic.is_raised_by(word))
}

// The words that say which signs, part by part. `second` has none unless there's a `joint`, which
// is "and" or "but".
pub data Naming {
  first: List<Token>,
  joint: Sense? = none,
  second: List<Token> = [],
  gossip: List<Token>,
}

pub fn split_naming(sentence: [Token]) -> Naming {
  tokens = sentence.filter(token => token.role == :who)
  end = tokens.find_where(token => token.sense is :that | :about) else tokens.size
  gossip = tokens[end..]
  at = tokens[..end].find_where(token => token.sense is :plus | :but)
    else return Naming { first: tokens[..end], gossip }
  Naming { first: tokens[..at], joint: tokens[at].sense, second: tokens[at + 1..end], gossip }
}

// `speaker` is the sign that the sentence is written on.
pub fn read_audience(sentence: [Token], layout: Layout, speaker: Int) -> Audience {
  naming = split_naming(sentence)
  Audience {
    signs: List
      .filled_by(layout.posts.size, sign => sign)
      .filter(sign => { is_meant(naming, layout, speaker, sign) }),
    topic: Topic.all.first_where(topic => naming.gossip.any(it => topic.is_raised_by(it.word))),
  }
}

fn is_meant(naming: Naming, layout: Layout, speaker: Int, sign: Int) -> Bool {
  in_first = is_in_group(naming.first, layout, speaker, sign)
  joint = naming.joint else return in_first
  in_second = is_in_group(naming.second, layout, speaker, sign)
  if joint == :plus { in_first or in_second } else { in_first and not in_second }
}

pub fn count_fitting(group: [Token], layout: Layout, speaker: Int) -> Int {
  List
    .filled_by(layout.posts.size, sign => sign)
    .count(sign => is_in_group(group, layout, speaker, sign))
}

// A group starts as every sign, and each of its words may narrow it.
fn is_in_group(tokens: [Token], layout: Layout, speaker: Int, sign: Int) -> Bool {
  post = layout.posts[sign]
  tokens.all(token => match token.sense {
    :red | :blue | :green | :yellow => post.color.sense == token.sense
    :lawn | :pond | :flowers => post.ground.sense == token.sense
    :neighbors | :nearby | :near => layout.are_neighbors(speaker, sign)
    :other => sign != speaker
    :me | :this => sign == speaker or says(tokens, :near)
    else => true
  })
}
