// The form in which a volunteer types what they can read, beside a stone that shows it.
import widgets/dialog
import ../../share/collation { Lineup, line_up }
import ../../share/inscription { Inscription, Line }
import ../../share/lettering { carved, spelled }
import ../../share/request { Prose }
import ../../share/stone { Stone }
import ../../src/visits { Errand }
import ./basis { resting_on }
import ./headstone { Headstone }
import ./layout { Field }
import ./letter_field { LetterField }

pub view ReadingForm(errand: Errand) {
  live basis = resting_on(errand)

  // The page only puts typing back in a form with the same key, so it can't come back under other
  // directions. If they change while the form is open, `basis` stops the save.
  var first_errand = errand
  var surname = ""
  var born = ""
  var died = ""
  live preview = Stone { surname: alone(@surname), born: alone(@born), died: alone(@died) }

  fn save(inscription: Inscription, remarks: Prose) {
    if inscription.is_empty() or await is_sure(inscription) {
      await @basis.save(seen => await Server.visits.save_reading(seen, inscription, remarks))
    }
  }

  <div class="beside-stone">
    <form id="reading" class="card" key={@first_errand} on.submit={await save(form)}>
      <h2>"What can you read?"</h2>
      <p class="muted">
        "Type a ? for each character that you can't make out, or whose accent mark you're unsure of. Type a worn hyphen as a ? with no spaces around it. Don't guess. Leave a line blank if it isn't there, or you can't count its characters."
      </p>
      <LetterField
        label="Surname"
        name="surname"
        form_id="reading"
        keys="?ĄĆĘŁŃÓŚŹŻ"
        class="capitals"
        autocapitalize="characters"
        on.input={@surname = value}
      />
      <div class="fields">
        <YearField line={:born} on.input={@born = value}/>
        <YearField line={:died} on.input={@died = value}/>
      </div>
      <div>
        <label>
          "Remarks"
          <textarea
            name="remarks"
            rows="2"
            placeholder="Moss, cracks, the light, other words on the stone"
          ></textarea>
        </label>
      </div>
      <footer><button class="primary">"Save my reading"</button></footer>
    </form>
    <Headstone stone={@preview}>"You'll see other readings once you've saved yours."</Headstone>
  </div>
}

view YearField(line: Line, ...input) {
  <Field label={line.label} name={line.name} class="capitals" autocomplete="off" .../>
}

fn alone(typed: Str) -> List<Lineup> { line_up([carved(typed)]) }

// Readings are lined up by their length, so a miscounted gap is the slip that matters most.
fn is_sure(inscription: Inscription) -> Bool {
  surname = inscription.characters(:surname)
  await dialog.confirm(
    "Save {summary(inscription)}?",
    detail: "That's {surname.size.with_noun("character", "characters")} in the surname. Count them on the stone once more, since a saved reading can't be changed.",
    accept: "Save",
    decline: "Look again",
  )
}

fn summary(inscription: Inscription) -> Text {
  lines = Line.all.map(line => spelled(inscription.characters(line)))
  "“{lines.filter(line => not line.is_empty()).map(line => isolated(line)).join(" · ")}”"
}

// These two marks let a line take its own direction, so a Hebrew name's gaps stay in place.
fn isolated(line: Str) -> Text { "\u{2068}{line}\u{2069}" }
