// Everything that the inspector can read.
import icons { Icon }
import widgets/tabs
import ../vocabulary { Sense, Shelf }
import ./entries { Chapter, entries }

table Tab   | title: Str {
  sentences | "Sentences"
  who       | "Which signs"
  what      | "What to ban"
  words     | "Vocabulary"
}

table shelf_title(shelf: Shelf) -> Str {
  :bossing  => "Giving orders"
  :signs    => "Naming signs"
  :spelling => "Describing words"
  :series   => "Counting, where each word means something different"
}

pub view Phrasebook() {
  var tab = Tab.sentences

  <section id="phrasebook">
    <h2>"The inspector’s phrasebook"</h2>
    <tabs.Tabs
      id="chapters"
      aria-label="Chapters"
      items={Tab.all}
      selected={@tab}
      on.select={@tab = value}
    >
      view label(item) { {item.title} }
    </tabs.Tabs>
    <tabs.Panel id="chapters">
      match @tab {
        :sentences => <Examples chapter={:sentences}>
          "These all give the same order. Neither capitals nor punctuation matter, but a list or a range of letters, such as “A, E” or “A-M”, isn’t understood. A word can be swapped for a synonym, within the limits in the next two chapters, and isn’t offered where it would get a sentence refused."
        </Examples>
        :who => <Examples chapter={:who}>
          "Any description will do, so long as it picks out the same signs. An order about a subject has to keep that subject. "
          "A singular, such as “the red sign” or “my neighbor”, has to fit exactly one sign, leaving aside any subject, unless it begins with “a”, “an”, “any”, “each” or “every”."
        </Examples>
        :what => <Examples chapter={:what}>
          "The phrases in a row all ban the same words. You may leave out “the”."
        </Examples>
        :words => <Vocabulary/>
      }
    </tabs.Panel>
  </section>
}

pub view PhrasebookLink() {
  <a class="button ghost small" href="#phrasebook"><Icon name={icons.book_open}/>"Phrasebook"</a>
}

view Examples(chapter: Chapter, children: view()) {
  <p>children()</p>
  <dl>
    for entry in entries(chapter) {
      <div>
        <dt>{entry.title}</dt>
        <dd>
          for example in entry.examples { <span class="example">{example}</span> }
          if not entry.note.is_empty() { <small>{entry.note}</small> }
        </dd>
      </div>
    }
  </dl>
}

view Vocabulary() {
  <p>
    "These are all the words that the inspector knows. Those that are listed together are synonyms."
  </p>
  for shelf in Shelf.all {
    <h3>{shelf_title(shelf)}</h3>
    <ul class.series={shelf == :series}>
      for sense in Sense.all if sense.shelf == shelf { <li>{sense.members().join(", ")}</li> }
    </ul>
  }
}
