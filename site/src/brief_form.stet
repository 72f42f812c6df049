// The form in which an editor tells volunteers where to go.
import ../../share/brief { Brief }
import ../../src/desk { Case, Standing }
import ./layout { Field }

pub fn purpose(standing: Standing) -> Str {
  if standing.visit == 0 { return "Send volunteers" }
  if standing.reading_count == 0 { "Correct the directions" } else { "Ask for another visit" }
}

pub view BriefForm(case: Case, on.send: Brief) {
  // The family's message isn't copied in, since it's likely to name the person.
  live suggested = case.standing.brief
    else Brief { cemetery: case.request.cemetery, plot: case.request.plot, directions: "" }

  // allow(unchecked-edit): it's sent with a Seen that has the directions which it replaces.
  <form
    on.submit={
      await on.send(form)
      form.reset()
    }
  >
    <p class="muted">
      "Volunteers see only these three fields. Leave out anything that hints at the name or the year, or at what others have read."
    </p>
    <div class="fields">
      <Field label="Cemetery and town" name="cemetery" value={@suggested.cemetery} required/>
      <Field label="Section, row and grave" name="plot" value={@suggested.plot}/>
    </div>
    <div>
      <label>
        "Directions"
        <textarea
          name="directions"
          rows="3"
          value={@suggested.directions}
          placeholder="How to find the stone, and which name to read if it has several"
        ></textarea>
      </label>
    </div>
    <footer><button class="primary">{purpose(case.standing)}</button></footer>
  </form>
}
