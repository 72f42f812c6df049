// The form with which a family asks about a grave.
import router
import unicode
import ../../share/name_forms
import ../../share/request { LifeEvent, max_leeway, max_other_spellings }
import ../../share/typed_request { TypedRequest }
import ../../src/inquiries
import ./layout { Field, Shell }
import ./letter_field { LetterArea, LetterField }

const polish_keys = "ąćęłńóśźżŁŚŻ"

view AskScreen() at "/inquiries/new" in Shell {
  // The form gives `request` just the spellings that are ticked.
  fn ask(take request: TypedRequest, typed_spellings: Text) -> Int {
    for typed in unicode.split_where(typed_spellings, it => it is '\n' | ',' | ';') {
      request.hope.other_spellings.push(unicode.trim(typed))
    }

    await Server.inquiries.ask(request)
  }

  <title>"Ask about a grave"</title>
  <main class="flow narrow">
    <hgroup>
      <h1>"Ask about a grave"</h1>
      <p>"Volunteers will read the stone without knowing whom you hope to find."</p>
    </hgroup>
    <form
      id="ask"
      on.submit={
        number = await ask(form)
        form.reset()
        router.push("/inquiries/{number}")
      }
    >
      <HopeFields/>
      <PlaceFields/>
      <footer>
        <button class="primary">"Send inquiry"</button>
        <button type="button" on.click={router.push("/inquiries")}>"Cancel"</button>
      </footer>
    </form>
  </main>
}

view HopeFields() {
  var surname = ""

  <div class="card stack">
    <h2>"Whom do you hope to find?"</h2>
    <LetterField
      label="Surname"
      name="hope.surname"
      form_id="ask"
      keys={polish_keys}
      on.input={@surname = value}
      required
      autofocus
    />
    <p class="muted">
      "Spell it as it would be carved. Accent marks count, so Zak isn't Żak, and a woman's stone says Kowalska where a man's says Kowalski."
    </p>
    <SpellingFields surname={@surname}/>
    <label>
      "Which year do you know?"
      <select name="hope.event">
        for event in LifeEvent.all { <option value={event.name}>{event.year_label}</option> }
      </select>
    </label>
    <div class="fields">
      <Field label="Year" name="hope.year" inputmode="numeric" required/>
      <label>
        "How sure is it?"
        <select name="hope.give_or_take">
          <option value="0">"Exact"</option>
          for years in 1..=max_leeway {
            <option value="{years}">"Give or take {years}"</option>
          }
        </select>
      </label>
    </div>
  </div>
}

view SpellingFields(surname: Str) {
  <fieldset name="hope.other_spellings">
    <legend>"Could it be carved another way?"</legend>
    <p class="muted">
      "Give up to {max_other_spellings} other spellings, counting any that you tick. You can't add one later."
    </p>
    // A box goes with its form when the surname changes, and so does its tick.
    for suggestion in name_forms.suggested(surname) {
      <label>
        <input
          type="checkbox"
          name="hope.other_spellings"
          value={suggestion.spelling}
          aria-label={suggestion.spelling}
        />
        <span>
          <b>{suggestion.spelling}</b> " " <span class="muted">{suggestion.meaning}</span>
        </span>
      </label>
    }
    <LetterArea
      label="Other spellings"
      name="typed_spellings"
      form_id="ask"
      keys={polish_keys}
      rows="2"
      placeholder="One on each line"
    />
  </fieldset>
}

view PlaceFields() {
  <div class="card stack">
    <h2>"Where is the grave?"</h2>
    <Field label="Cemetery and town" name="cemetery" required/>
    <Field label="Section, row and grave, if you know them" name="plot"/>
    <div>
      <label>
        "Anything else that would help the editor"
        <textarea name="message" rows="3"></textarea>
      </label>
    </div>
  </div>
}
