// The part of a link after its #, which holds a whole plan. Browsers don't send that to the host.
import codec
import crc
import json
import ../words { longest_wording }
import ../workshop/approval { approve }
import ../workshop/plan { Plan }

pub type Refusal = damaged | unapproved

// Base64 keeps the passed wordings from being read at a glance. Without the checksum, a slip in
// copying could turn the plan into another that's just as good.
pub fn write_link(plan: Plan) -> Text {
  body = codec.base64_url(json.encode(plan))
  "park={crc.crc32(0, body)}.{body}"
}

// None of the page's own anchors has either mark, and a link that has lost one still has the other.
pub fn is_link(fragment: Str) -> Bool { fragment.has('=') or fragment.has('.') }

// Anyone can forge a link, checksum and all, so its plan is judged as if it had just been built.
pub fn read_link(fragment: Str) -> Plan {
  claim if succeeds { approve(result) is not none and unpack(fragment) == result }
  claim if unpack(fragment) is some(sent) and fits_the_fields(sent) and approve(sent) is not none {
    succeeds
  }

  plan = unpack(fragment) else fail Refusal.damaged
  if not fits_the_fields(plan) or approve(plan) is none { fail Refusal.unapproved }
  plan
}

fn unpack(fragment: Str) -> Plan? {
  // Only the very text that the page would write for a plan stands for it.
  claim if result is some(plan) { fragment == write_link(plan) }

  (_, some(body)) = (try fragment.strip_prefix("park=")).cut('.') else return none
  bytes = try codec.from_base64_exact(body, codec.base64_url_safe)
  plan = try json.try_decode<Plan>(try bytes.utf8())

  // This checks the checksum, and that the link has nothing in it besides the plan.
  if write_link(plan) == fragment { plan } else { none }
}

// A link gives its receiver exactly the plan that was put in it.
pub proof fn links_read_back(plan: Plan) { claim unpack(write_link(plan)) == plan }

fn fits_the_fields(plan: Plan) -> Bool {
  plan.signs.all(
    sign => max(sign.original.char_count(), sign.passed.char_count()) <= longest_wording
  )
}
