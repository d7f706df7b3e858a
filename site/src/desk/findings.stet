// The inspector's verdict on a draft, and a citation for each piece of tape.
import ../draft { Draft, Verdict }
import ../order { Order }
import ../scene/inspector { Mood, Portrait }
import ../speech { offense_text }

pub view Remark(verdict: Verdict, text: Str, id_suffix: HtmlName) {
  <div class="speech">
    <Portrait mood={mood_for(verdict)}/>
    <p id="verdict{id_suffix}" class="verdict" role="status" class.lawful={verdict == :lawful}>
      {text}
    </p>
  </div>
}

pub view Citations(orders: List<Order>, draft: Draft, id_suffix: HtmlName) {
  if not draft.violations.is_empty() {
    <ul id="citations{id_suffix}" aria-label="Violations">
      for violation in draft.violations key (violation.at, violation.offended) {
        word = draft.words[violation.at]
        <li>
          <b>{word.upper_ascii()}</b>
          " offends sign {violation.offended + 1}: "
          "it {offense_text(orders[violation.offended].ban, word)}."
        </li>
      }
    </ul>
  }
}

table mood_for(verdict: Verdict) -> Mood {
  :lawful        => :pleased
  :unreadable(_) => :puzzled
  else           => :stern
}
