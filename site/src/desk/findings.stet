// The inspector's verdict on a draft, and a citation for each piece of tape.
import ../draft { Draft, Verdict }
import ../park { Park }
import ../scene/inspector { Mood, Portrait }
import ../speech { offense_text, verdict_text }

pub view Remark(park: Park, sign: Int, draft: Draft) {
  <div class="speech">
    <Portrait mood={mood_for(draft.verdict)}/>
    <p id="verdict" role="status" class.lawful={draft.verdict == :lawful}>
      {verdict_text(draft, park.orders[sign])}
    </p>
  </div>
}

pub view Citations(park: Park, draft: Draft) {
  if not draft.violations.is_empty() {
    <ul id="citations" aria-label="Violations">
      for violation in draft.violations key (violation.at, violation.offended) {
        word = draft.words[violation.at]
        <li>
          <b>{word.upper_ascii()}</b>
          " offends sign {violation.offended + 1}: "
          "it {offense_text(park.orders[violation.offended].ban, word)}."
        </li>
      }
    </ul>
  }
}

table mood_for(verdict: Verdict) -> Mood {
  :lawful        => :pleased
  :unreadable(_) => :puzzled
  else           => :stern
}
