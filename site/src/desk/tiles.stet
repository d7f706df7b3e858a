// The draft's words as tiles, and a tray of other words to press in place of typing.
import icons { Icon }
import ../draft { Draft }
import ../layout { Layout }
import ../speech { quoted }
import ../suggestions { Offer, alternatives, continuation, synonyms }
import ./brief { Number }

// The tile that was pressed. It's open only for as long as the words stay the same.
data Pick { at: Int, words: List<Text> }

pub view Tiles(
  layout: Layout,
  sign: Int,
  draft: Draft,
  is_mid_word: Bool,
  id_suffix: HtmlName,
  on.change: List<Text>,
) {
  var pick: Pick? = none
  live open_at: Int? = if @pick is some(pick) and pick.words == draft.words {
    pick.at
  } else {
    none
  }

  live next = continuation(draft.words, is_mid_word: is_mid_word)

  fn toggle(at: Int) {
    @pick = if @open_at == at { none } else { Pick { at, words: draft.words } }
  }

  fn swap(at: Int, replacement: List<Text>) {
    @pick = none
    on.change(draft.words[..at] + replacement + draft.words[at + 1..])
    Window.focus(if replacement.is_empty() { "tiles{id_suffix}" } else { "tile-{at}{id_suffix}" })
  }

  // Taking a series opens its tile, so that the rest of the series is on offer.
  fn accept(offer: Offer) {
    words = @next.apply(draft.words, offer.word)
    @pick = if offer.series_end is none { none } else { Pick { at: @next.at, words } }
    on.change(words)
  }

  <div
    id="tiles{id_suffix}"
    class="tiles"
    role="group"
    aria-label="Words"
    tabindex="-1"
    on.keydown.escape={@pick = none}
  >
    <div class="words">
      for at, word in draft.words key at {
        tape = draft.violations.filter(violation => violation.at == at)
        <button
          id="tile-{at}{id_suffix}"
          class="plain tile"
          class.taped={not tape.is_empty()}
          class.puzzling={draft.stumbled_at() == at}
          aria-label="Change {word}"
          aria-expanded={@open_at == at}
          on.click={toggle(at)}
        >
          <span class="text">{word}</span>
          <span class="tags">
            for violation in tape key violation.offended {
              <Number layout={layout} sign={violation.offended}/>
            }
          </span>
        </button>
      }
    </div>
    <div class="tray">
      if @open_at is some(at) {
        <Swaps layout={layout} sign={sign} words={draft.words} at={at} on.swap={swap(at, value)}/>
      } else if not draft.is_faithful() and not @next.offers.is_empty() {
        <Offers offers={@next.offers} on.accept={accept(value)}/>
      } else {
        <small>"Press a word for its synonyms, or retype the sign."</small>
      }
    </div>
  </div>
}

// Sends the words to put in the tile's place, which are none if it's removed.
view Swaps(layout: Layout, sign: Int, words: List<Text>, at: Int, on.swap: List<Text>) {
  word = words.get(at) else return
  others = alternatives(layout, sign, words, at)

  <small>
    if not others.is_empty() {
      "Swap for"
    } else if synonyms(words, at).is_empty() {
      "{quoted(word)} has no synonyms."
    } else {
      "{quoted(word)} has no synonyms to offer here."
    }
  </small>
  for other in others {
    <button class="plain offer" on.click={on.swap([other])}>{other}</button>
  }
  <button class="ghost small" on.click={on.swap([])}><Icon name={icons.x}/>"Remove"</button>
}

view Offers(offers: List<Offer>, on.accept: Offer) {
  <small>"What fits"</small>
  for offer in offers {
    <button class="plain offer" on.click={on.accept(offer)}>
      {offer.word}
      if offer.series_end is some(last) { "…{last}" }
    </button>
  }
}
