// A park that the inspector has approved, which is the only kind that can be played.
import ./inspection { Wording, inspect, is_obedient }
import ./layout { Layout }
import ./order { Order, read_sign }

pub type Park {
  pub readonly layout: Layout,
  pub readonly orders: List<Order>,
  pub readonly originals: List<Wording>,
  pub readonly passed: List<Wording>,
}
  claim @originals.size == @orders.size and @passed.size == @orders.size
  claim @layout.posts.size == @orders.size
  // The orders are what the original wordings mean.
  claim every sign, order in @orders {
    read_sign(@layout, sign, @originals[sign]) == :understood(order)
  }
  // The passed wordings give those same orders, and break none of them.
  claim every sign, order in @orders {
    read_sign(@layout, sign, @passed[sign]) == :understood(order)
  }
  claim every sign, words in @passed { is_obedient(@orders, sign, words) }

pub type Flaw = miscounted | unreadable(sign: Int) | unfaithful(sign: Int) | unlawful(sign: Int)

pub fn Park.approve(layout: Layout, originals: List<Wording>, passed: List<Wording>) -> Park {
  claim succeeds == can_be_passed(layout, originals, passed)
  claim if succeeds {
    result.layout == layout and result.originals == originals and result.passed == passed
  }

  if originals.size != layout.posts.size or passed.size != originals.size { fail Flaw.miscounted }

  var orders: List<Order> = []
  for sign, words in originals {
    :understood(order) = read_sign(layout, sign, words) else fail Flaw.unreadable(sign)
    if read_sign(layout, sign, passed[sign]) != :understood(order) { fail Flaw.unfaithful(sign) }
    orders.push(order)
  }

  for sign, words in passed {
    if not inspect(orders, sign, words).is_empty() { fail Flaw.unlawful(sign) }
  }

  Park { layout, orders, originals, passed }
}

// Every original is understood, and every passed wording gives that order and has no tape on it.
pub spec fn can_be_passed(layout: Layout, originals: [Wording], passed: [Wording]) -> Bool {
  originals.size == layout.posts.size
    and passed.size == originals.size
    and every giver, words in originals {
      match read_sign(layout, giver, words) {
        :understood(order) =>
          read_sign(layout, giver, passed[giver]) == :understood(order) and all_obey(order, passed)
        else => false
      }
    }
}

pub spec fn all_obey(order: Order, wordings: [Wording]) -> Bool {
  every sign, words in wordings {
    if order.audience.includes(sign, words) {
      every word in words { not order.ban.forbids(word) }
    }
  }
}

pub fn Park.size(self) -> Size { @orders.size }

// Whether a wording imposes the same restriction on the same signs as the sign's original.
pub fn Park.is_faithful(self, sign: Int, words: [Text]) -> Bool {
  require 0 <= sign < @size()

  read_sign(@layout, sign, words) == :understood(@orders[sign])
}
