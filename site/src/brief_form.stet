// The form in which an editor tells volunteers where to go.
import ../../share/brief { Brief }
import ../../share/destination { Destination }
import ../../src/desk { Case, Standing }
import ./layout { Field }

pub data VisitPlan { brief: Brief, destination: Destination }

data Place { cemetery: Text, plot: Text }

pub fn purpose(standing: Standing) -> Str {
  if standing.visit == 0 { return "Send volunteers" }
  if standing.reading_count == 0 { "Correct the directions" } else { "Ask for another visit" }
}

// The number of the visit that the form asks for, or corrects.
fn planned_visit(standing: Standing) -> Int {
  if standing.visit > 0 and standing.reading_count == 0 {
    standing.visit
  } else {
    standing.visit + 1
  }
}

pub view BriefForm(case: Case, on.send: VisitPlan) {
  // The family's message isn't copied in, since it's likely to name the person.
  live suggested = case.standing.brief
    else Brief { cemetery: case.request.cemetery, plot: case.request.plot, directions: "" }

  // These are none until the editor types in their fields.
  var typed_cemetery: Text? = none
  var typed_plot: Text? = none
  live place = Place {
    cemetery: @typed_cemetery else @suggested.cemetery,
    plot: @typed_plot else @suggested.plot,
  }

  fn send(brief: Brief, destination: Destination) {
    await on.send(VisitPlan { brief, destination })
  }

  // allow(unchecked-edit): it's sent with a Seen that has the directions which it replaces.
  <form
    on.submit={
      await send(form)
      form.reset()
      @typed_cemetery = none
      @typed_plot = none
    }
  >
    <p class="muted">
      "Volunteers see only these three fields, and the cemetery's note. Leave out anything that hints at the name or the year, or at what others have read."
    </p>
    <div class="fields">
      <Field
        label="Cemetery and town"
        name="cemetery"
        value={@suggested.cemetery}
        on.input={@typed_cemetery = value}
        required
      />
      <Field
        label="Section, row and grave"
        name="plot"
        value={@suggested.plot}
        on.input={@typed_plot = value}
      />
    </div>
    <div>
      <label>
        "Directions"
        <textarea
          name="directions"
          rows="3"
          value={@suggested.directions}
          placeholder="How to find the stone, and which name to read if it has several"
        ></textarea>
      </label>
    </div>
    if planned_visit(case.standing) > 1 {
      <DestinationField
        key={planned_visit(case.standing)}
        standing={case.standing}
        place={@place}
        saved_place={Place { cemetery: @suggested.cemetery, plot: @suggested.plot }}
      />
    } else {
      <input type="hidden" name="destination" value={Destination.same_stone.name}/>
    }
    <footer><button class="primary">{purpose(case.standing)}</button></footer>
  </form>
}

view DestinationField(standing: Standing, place: Place, saved_place: Place) {
  // A correction starts at what was saved, so that mending a typo doesn't undo the choice.
  live usual = if standing.reading_count == 0 {
    standing.destination
  } else {
    some(Destination.same_stone)
  }

  <fieldset name="destination">
    <legend>"Is this visit to the stone that was last read?"</legend>
    for destination in Destination.all {
      <label>
        // A click outlasts any default, so "The same stone" starts over whenever this editor or
        // another changes the place.
        <input
          key={if destination is :same_stone { some((place, saved_place)) } else { none }}
          type="radio"
          name="destination"
          value={destination.name}
          aria-label={destination.label}
          checked={place == saved_place and @usual == destination}
          required
        />
        <span><b>{destination.label}</b> " " <span class="muted">{destination.meaning}</span></span>
      </label>
    }
    <p class="muted">"You can correct this until the visit has a reading, and never afterward."</p>
  </fieldset>
}
