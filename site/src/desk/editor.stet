// Where one wording is written, at the desk or in the workshop: its field, its tiles, and what the
// inspector makes of it.
import ../draft { Draft }
import ../fields { TextArea }
import ../layout { Layout }
import ../order { Order }
import ../words { field_text, longest_wording }
import ./findings { Citations, Remark }
import ./tiles { Tiles }

// `draft` is the examined `text`, and `owner` is as in fields.stet. `id_suffix` keeps two editors
// on one screen apart. The children go under the remark, where they don't move the field.
pub view WordingEditor(
  text: Str,
  owner: Int,
  layout: Layout,
  orders: List<Order>,
  sign: Int,
  draft: Draft,
  remark: Str,
  caption: Str? = none,
  id_suffix: HtmlName = "",
  children: view(),
  on.write: Text,
  on.enter,
) {
  <Captioned caption={caption}>
    <TextArea
      id="wording{id_suffix}"
      class="field"
      aria-label={if caption is none { "Wording" }}
      rows="2"
      maxlength={longest_wording}
      spellcheck="false"
      autocomplete="off"
      autocapitalize="off"
      owner={owner}
      text={text}
      on.write={on.write(value)}
      on.keydown.enter.prevent={on.enter()}
    />
  </Captioned>
  <Tiles
    key={owner}
    layout={layout}
    sign={sign}
    draft={draft}
    is_mid_word={not text.ends_with(" ")}
    id_suffix={id_suffix}
    on.change={on.write(field_text(value))}
  />
  <Remark verdict={draft.verdict} text={remark} id_suffix={id_suffix}/>
  children()
  <Citations orders={orders} draft={draft} id_suffix={id_suffix}/>
}

view Captioned(caption: Str?, children: view()) {
  if caption is some(words) { <label>{words} children()</label> } else { children() }
}
