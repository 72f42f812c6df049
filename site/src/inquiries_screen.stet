// A family's own inquiries, and the form for a new one.
import router
import ../../share/request { LifeEvent }
import ../../src/inquiries
import ./layout { Field, Layout }

view InquiriesScreen() at "/" in Layout {
  live mine = await Server.inquiries.mine()

  <header>
    <h1>"Your inquiries"</h1>
    <a class="button primary" href="/ask">"Ask about a grave"</a>
    <button on.click={Server.sign_out("/")}>"Sign out"</button>
  </header>
  <ul class="list">
    for inquiry in @mine {
      hope = inquiry.request.hope
      <li>"{hope.surname}, {hope.event.label} {hope.year}"</li>
    }
  </ul>
}

view AskScreen() at "/ask" in Layout {
  <title>"Ask about a grave"</title>
  <h1>"Ask about a grave"</h1>
  <form
    on.submit={
      _ = await Server.inquiries.ask(form)
      form.reset()
      router.push("/")
    }
  >
    <Field label="Surname" name="hope.surname" required/>
    <label>
      "Who"
      <select name="hope.event">
        for event in LifeEvent.all { <option value={event.name}>{event.label}</option> }
      </select>
    </label>
    <Field label="In the year" name="hope.year" inputmode="numeric" required/>
    <Field label="Cemetery and town" name="cemetery" required/>
    <Field label="Section, row and grave" name="plot"/>
    <label>"Message to the editor" <textarea name="message"></textarea></label>
    <button class="primary">"Send inquiry"</button>
  </form>
}
