// A slow, plain reading of phrases such as "my red neighbors". It shares nothing with the grammar
// or with audience.stet. It takes headwords, and returns none for whatever it can't make sense of.
import ../layout { Layout }

// The signs that are named, in order, and the subject that they have to mention, if there is one.
pub data Named { signs: List<Int>, subject: Text? = none }

// The sign that the phrase is written on.
pub data Speaker { layout: Layout, sign: Int }

pub fn Speaker.read_signs(self, words: [Text]) -> Named? {
  match words {
    [.., "that", "mention", subject] if is_subject(subject) => Named {
      signs: try @group(words[..words.size - 3]),
      subject,
    }
    [.., "about", subject] if is_subject(subject) => Named {
      signs: try @group(words[..words.size - 2]),
      subject,
    }
    else => Named { signs: try @groups(words) }
  }
}

fn Speaker.groups(self, words: [Text]) -> List<Int>? {
  joint = words.find_where(word => word is "and" | "but") else return @group(words)
  (left, right) = (words[..joint], words[joint + 1..])
  second = try @group(right)
  if words[joint] == "but" {
    first = if left is ["all" | "every"] { @all() } else { try @group(left) }
    return first.filter(sign => not second.has(sign))
  }

  // "Red and blue signs" is short for "red signs and blue signs".
  first = @group(left)
    else if is_color(try left.last()) { try @group(left + ["signs"]) } else { return none }
  @all().filter(sign => first.has(sign) or second.has(sign))
}

fn Speaker.group(self, words: [Text]) -> List<Int>? {
  if words is ["me"] | ["this", "sign"] { return [@sign] }
  (first, rest) = (try words.first(), words[1..])
  match first {
    "all" | "every" | "the" | "a" | "my" => @group(rest)
    "other" => (try @group(rest)).filter(sign => sign != @sign)
    "nearby" => (try @group(rest)).filter(sign => @is_joined_to(sign))
    "neighbors" => (try @standing(rest)).filter(sign => @is_joined_to(sign))
    "signs" | "sign" | "those" => @standing(rest)
    _ if is_color(first) => (try @group(rest)).filter(sign => @paint(sign) == first)
    else => none
  }
}

// The signs that fit the words after the noun, which may be no words at all.
fn Speaker.standing(self, words: [Text]) -> List<Int>? {
  match words {
    [] => @all()
    ["near", "me"] | ["near", "this", "sign"] => @all().filter(sign => @is_joined_to(sign))
    ["painted" | "on", color] if is_color(color) => @all().filter(sign => @paint(sign) == color)
    ["on", ground] | ["on", "the" | "a", ground] if ground is "lawn" | "pond" | "flowers" =>
      @all().filter(sign => @layout.posts[sign].ground.name == ground)
    else => none
  }
}

fn Speaker.all(self) -> List<Int> { List.filled_by(@layout.posts.size, sign => sign) }

fn Speaker.paint(self, sign: Int) -> Text { @layout.posts[sign].color.name }

fn Speaker.is_joined_to(self, sign: Int) -> Bool {
  @layout.paths.any(((a, b)) => (a == @sign and b == sign) or (a == sign and b == @sign))
}

fn is_color(word: Str) -> Bool { word is "red" | "blue" | "green" | "yellow" }

fn is_subject(word: Str) -> Bool { word is "signs" | "colors" | "numbers" }
