// The inspector's verdict on a draft, and a citation for each piece of tape.
import ../draft { Draft }
import ../park { Park }
import ../speech { offense_text, verdict_text }

pub view Findings(park: Park, sign: Int, draft: Draft) {
  <p id="verdict" role="status" class.lawful={draft.verdict == :lawful}>
    {verdict_text(draft, park.orders[sign])}
  </p>
  if not draft.violations.is_empty() {
    <ul id="citations" aria-label="Violations">
      for violation in draft.violations key (violation.at, violation.offended) {
        word = draft.words[violation.at]
        <li>
          <b>{word.upper_ascii()}</b>
          " offends sign {violation.offended + 1}: "
          "it {offense_text(park.orders[violation.offended].ban, word)}."
        </li>
      }
    </ul>
  }
}
