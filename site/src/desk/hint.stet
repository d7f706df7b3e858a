// A nudge from the inspector, if the park has one, and then the passed wording, a word at a time.
pub view Hint(advice: Text?, passed: List<Text>) {
  var shown = 0

  <aside id="hint" aria-label="Hint" tabindex="-1">
    if advice is some(nudge) { <p>{nudge}</p> }
    <p id="passed" aria-live="polite">
      if @shown > 0 { {partly_shown(passed, @shown)} }
    </p>
    if @shown < passed.size {
      <button class="link" on.click={@shown += 1}>
        if @shown == 0 { "Peek at a wording that I’ve passed" } else { "Show another word" }
      </button>
    }
  </aside>
}

fn partly_shown(words: [Text], shown: Int) -> Text {
  blanks = words[shown..].map(word => "·".repeat(word.size))
  (words[..shown] + blanks).join(" ").upper_ascii()
}

expect partly_shown(["no", "e", "on", "me"], 2) == "NO E ·· ··"
