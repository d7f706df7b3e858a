// What the player is handed when the gates open.
import ./desk/brief { Number }
import ./speech { as_written }
import ./visit { Visit }

pub view Certificate(name: Str, visit: Visit) {
  <section id="certificate">
    <h2>"Certificate of Lawful Signage"</h2>
    <p>"{name} has been read from end to end, and nothing in it gives offense."</p>
    <ol>
      for sign, words in visit.hung key sign {
        passed = visit.park.passed[sign]
        <li>
          <Number layout={visit.park.layout} sign={sign}/>
          <div>
            <del>{as_written(visit.park.originals[sign])}</del>
            <strong>{as_written(words)}</strong>
            <small>
              if words == passed {
                "Word for word what the inspector had on file."
              } else {
                "The inspector had “{as_written(passed)}”."
              }
            </small>
          </div>
        </li>
      }
    </ol>
  </section>
}
