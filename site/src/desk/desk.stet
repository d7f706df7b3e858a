// Where the chosen sign is reworded.
import icons { Icon }
import ../game
import ../phrasebook/phrasebook { PhrasebookLink }
import ../questions { ask }
import ../speech { as_written, verdict_text }
import ../words { split_words }
import ./brief { Brief }
import ./editor { WordingEditor }
import ./hint { Hint }

// The children go under the inspector's remark, where they're seen without moving the field.
pub view Desk(children: view()) {
  live park = game.puzzle.park

  <section id="desk" tabindex="-1" aria-label="The sign that you’re rewording">
    <Brief park={@park} sign={game.sign}/>
    <WordingEditor
      text={game.text}
      owner={game.sign}
      layout={@park.layout}
      orders={@park.orders}
      sign={game.sign}
      draft={game.draft}
      remark={verdict_text(game.draft, @park.orders[game.sign])}
      on.write={game.write(value)}
      on.enter={if game.draft.verdict == :lawful { go_to_next_sign() }}
    >
      children()
      <Actions key={game.sign}/>
      <Refused/>
    </WordingEditor>
  </section>
}

view Actions() {
  var wants_hint = false

  <div class="actions">
    <button
      class="ghost small"
      aria-expanded={@wants_hint}
      on.click={@wants_hint = not @wants_hint}
    >
      <Icon name={icons.lightbulb}/>
      "Hint"
    </button>
    <PhrasebookLink/>
    if not game.draft.is_faithful() {
      <button class="ghost small" on.click={game.clear_desk()}>
        <Icon name={icons.undo_2}/>
        "Back to what’s on the sign"
      </button>
    }
    if game.last_lawful is some(words) and words != game.visit.hung[game.sign] {
      <button class="ghost small" on.click={game.write_words(words)}>
        <Icon name={icons.undo_2}/>
        "Back to my lawful wording"
      </button>
    }
    if game.draft.verdict == :lawful and game.next_sign is not none {
      <button class="primary" on.click={go_to_next_sign()}>
        "Next sign"
        <Icon name={icons.arrow_right}/>
      </button>
    }
  </div>
  if @wants_hint {
    <Hint advice={game.puzzle.hints.get(game.sign)} passed={game.puzzle.park.passed[game.sign]}/>
  }
}

// Saved wordings that can't go up any more, unless they're in the field already.
view Refused() {
  live wordings =
    game.refused_wordings.map(text => split_words(text)).filter(it => it != game.draft.words)

  if not @wordings.is_empty() {
    <div id="refused">
      <small>"Saved earlier, and no longer accepted. Press it to work on it."</small>
      for at, words in @wordings key at {
        <button class="link" on.click={game.write_words(words)}>{as_written(words)}</button>
      }
    </div>
  }
}

pub view StartOver() {
  <button
    class="ghost small"
    disabled={game.visit.hung == game.puzzle.park.originals}
    on.click={ask(:start_over(game.puzzle))}
  >
    <Icon name={icons.rotate_ccw}/>
    "Start this park over"
  </button>
}

fn go_to_next_sign() { game.select_sign(game.next_sign else return) }
