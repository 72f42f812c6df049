// One grave, as a volunteer sees it: first the form, and afterward everyone's readings.
import ../../share/stone
import ../../share/unseen { shows_nothing }
import ../../src/visits
import ./comparison { Comparison, ReadingLog }
import ./headstone { Headstone }
import ./layout { Shell }
import ./reading_form { ReadingForm }

view GraveScreen(number: Int) at "/graves/{number}" in Shell {
  live detail = await Server.visits.one(number)
  live errand = @detail.grave.errand

  <title>"Grave {number}"</title>
  <main class="flow">
    <hgroup>
      <h1>{@errand.brief.cemetery}</h1>
      <p>
        {["No. {number}", @errand.brief.plot].filter(part => not shows_nothing(part)).join(" · ")}
      </p>
    </hgroup>
    if not shows_nothing(@errand.brief.directions) {
      <p class="directions prose">{@errand.brief.directions}</p>
    }
    // An earlier release could save a note that shows nothing.
    if @detail.cemetery_note is some(note) and not shows_nothing(note) {
      <div class="card stack" id="cemetery-note">
        <h2>"About this cemetery"</h2>
        <p class="prose" dir="auto">{note}</p>
      </div>
    }
    if @detail.grave.is_wanted {
      <ReadingForm errand={@errand}/>
    } else {
      <p class="alert success">
        "Thank you. Your reading is saved"
        if @detail.grave.is_open {
          ", and the editor can see it."
        } else {
          ", and the inquiry is closed."
        }
      </p>
      if @detail.readings.is_empty() {
        <p class="empty">"What you read was set aside, as being of another grave."</p>
      } else {
        <div class="with-aside">
          <Comparison readings={@detail.readings}/>
          <aside class="stack">
            <Headstone stone={stone.combine(@detail.readings.map(it => it.inscription))}>
              "From {@detail.readings.size.with_noun("reading", "readings")}"
            </Headstone>
            <ReadingLog readings={@detail.readings}/>
          </aside>
        </div>
      }
    }
  </main>
}
