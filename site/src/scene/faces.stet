// What the picture shows on each board.
import ../inspection { Violation, Wording }
import ../visit { Visit }

// In the workshop, a sign that has no violations may still not be understood.
pub data Face { words: Wording, violations: List<Violation>, is_lawful: Bool }

pub fn faces_of(visit: Visit) -> List<Face> {
  List.filled_by(visit.hung.size, sign => {
    violations = visit.violations(sign)
    Face { words: visit.hung[sign], violations, is_lawful: violations.is_empty() }
  })
}
