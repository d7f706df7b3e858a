// A park as the player has left it so far.
import ./inspection { Violation, Wording, inspect, is_in_reading_order, is_obedient, is_real }
import ./order { read_sign }
import ./park { Park }

// Other files can't write `hung`, so no sign ever stops giving its order.
pub type Visit { pub readonly park: Park, pub readonly hung: List<Wording> }
  claim @hung.size == @park.size()
  claim every sign, words in @hung { @park.is_faithful(sign, words) }

pub fn Visit.new(park: Park) -> Visit {
  claim result.park == park and result.hung == park.originals

  Visit { park, hung: park.originals }
}

// Puts a new wording on a sign, unless that would change its order. It may still have violations.
pub fn Visit.hang(edit self, sign: Int, words: Wording) -> ignorable Bool {
  require 0 <= sign < @hung.size
  claim result == @park.is_faithful(sign, words)
  claim @park == old @park
  claim every other, before in old @hung {
    @hung[other] == if result and other == sign { words } else { before }
  }

  if not @park.is_faithful(sign, words) { return false }
  @hung[sign] = words
  true
}

pub fn Visit.violations(self, sign: Int) -> List<Violation> {
  require 0 <= sign < @hung.size

  // The tape on a sign is every real violation, once, and nothing else.
  claim every violation: Violation {
    result.has(violation) == is_real(violation, @park.orders, sign, @hung[sign])
  }

  claim is_in_reading_order(result)

  inspect(@park.orders, sign, @hung[sign])
}

pub fn Visit.are_gates_open(self) -> Bool {
  claim result == every sign, words in @hung { is_obedient(@park.orders, sign, words) }

  for sign in 0..@hung.size {
    if not @violations(sign).is_empty() { return false }
  }

  true
}

// Nobody can be stuck. Whatever has been hung so far, each passed wording will be accepted, and the
// gates open once they're all up.
pub proof fn passed_wordings_open_the_gates(visit: Visit) {
  claim every sign, words in visit.park.passed { visit.park.is_faithful(sign, words) }
  claim if visit.hung == visit.park.passed { visit.are_gates_open() }
}

// Rewording a sign never lets anyone off. Read as it hangs now, it catches the same words on the
// same signs as it did at first, whatever those signs may say.
pub proof fn rewording_changes_no_law(
  visit: Visit,
  sign: Int,
  other: Int,
  words: Wording,
  word: Text,
) {
  require 0 <= sign < visit.hung.size

  spec now = read_sign(visit.park.layout, sign, visit.hung[sign])
  spec at_first = read_sign(visit.park.layout, sign, visit.park.originals[sign])
  claim match (now, at_first) {
    (:understood(a), :understood(b)) => a.ban.forbids(word) == b.ban.forbids(word)
      and a.audience.includes(other, words) == b.audience.includes(other, words)
    else => false
  }
}

// Open gates never hide an offense. No word on any sign breaks what another sign now says.
pub proof fn open_gates_hide_nothing(visit: Visit, sign: Int, other: Int) {
  require visit.are_gates_open() and 0 <= sign < visit.hung.size and 0 <= other < visit.hung.size
  claim match read_sign(visit.park.layout, sign, visit.hung[sign]) {
    :understood(order) => not order.audience.includes(other, visit.hung[other])
      or every word in visit.hung[other] { not order.ban.forbids(word) }
    else => false
  }
}
