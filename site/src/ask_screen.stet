// The form with which a family asks about a grave.
import router
import ../../share/request { LifeEvent }
import ../../src/inquiries
import ./layout { Field, Shell }
import ./letter_field { LetterField }

view AskScreen() at "/inquiries/new" in Shell {
  <title>"Ask about a grave"</title>
  <main class="flow narrow">
    <hgroup>
      <h1>"Ask about a grave"</h1>
      <p>"Volunteers will read the stone without knowing whom you hope to find."</p>
    </hgroup>
    <form
      id="ask"
      on.submit={
        number = await Server.inquiries.ask(form)
        form.reset()
        router.push("/inquiries/{number}")
      }
    >
      <HopeFields/>
      <PlaceFields/>
      <footer>
        <button class="primary">"Send inquiry"</button>
        <button type="button" on.click={router.push("/inquiries")}>"Cancel"</button>
      </footer>
    </form>
  </main>
}

view HopeFields() {
  <div class="card stack">
    <h2>"Whom do you hope to find?"</h2>
    <LetterField
      label="Surname"
      name="hope.surname"
      form_id="ask"
      keys="ąćęłńóśźżŁŚŻ"
      required
      autofocus
    />
    <p class="muted">
      "Spell it as it would be carved. Accent marks count, so Zak isn't Żak, and a woman's stone says Kowalska where a man's says Kowalski."
    </p>
    <div class="fields">
      <label>
        "Which year do you know?"
        <select name="hope.event">
          for event in LifeEvent.all { <option value={event.name}>{event.year_label}</option> }
        </select>
      </label>
      <Field label="Year" name="hope.year" inputmode="numeric" required/>
    </div>
  </div>
}

view PlaceFields() {
  <div class="card stack">
    <h2>"Where is the grave?"</h2>
    <Field label="Cemetery and town" name="cemetery" required/>
    <Field label="Section, row and grave, if you know them" name="plot"/>
    <div>
      <label>
        "Anything else that would help the editor"
        <textarea name="message" rows="3"></textarea>
      </label>
    </div>
  </div>
}
