// One of the chosen sign's two wordings, with the desk's tiles and findings.
import ../desk/findings { Citations, Remark }
import ../desk/tiles { Tiles }
import ../undo { undo_steps }
import ../vocabulary { field_text, longest_wording }
import ./bench
import ./plan { Version }
import ./remarks { original_remark, passed_remark }

pub view WordingField(version: Version) {
  live planned = bench.plan.signs[bench.sign]
  live text = @planned.text(version)
  live is_original = version == :original
  live draft = if @is_original {
    bench.findings.originals[bench.sign]
  } else {
    bench.findings.passed[bench.sign]
  }

  live id_suffix: HtmlName = if @is_original { "-original" } else { "-passed" }
  live undo = undo_steps("wording{@id_suffix}", bench.times_replaced, @text)

  fn write(new_text: Text) { bench.change(:write(@planned.plot, version, new_text)) }

  <div class="wording">
    <label>
      if @is_original { "Original wording" } else { "Passed wording" }
      <textarea
        id="wording{@id_suffix}"
        key={@undo.key}
        rows="2"
        maxlength={longest_wording}
        spellcheck="false"
        autocomplete="off"
        autocapitalize="off"
        value={@text}
        on.input={
          @undo.note_typing(value)
          write(value)
        }
        on.keydown.enter={event.prevent_default()}
      ></textarea>
    </label>
    <Tiles
      layout={bench.findings.layout}
      sign={bench.sign}
      draft={@draft}
      is_mid_word={not @text.ends_with(" ")}
      id_suffix={@id_suffix}
      on.change={write(field_text(value))}
    />
    <Remark
      verdict={@draft.verdict}
      text={
        if @is_original {
          original_remark(bench.findings, bench.sign)
        } else {
          passed_remark(bench.findings, bench.sign)
        }
      }
      id_suffix={@id_suffix}
    />
    <Citations orders={bench.findings.orders} draft={@draft} id_suffix={@id_suffix}/>
  </div>
}
