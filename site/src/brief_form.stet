// The form in which an editor tells volunteers where to go.
import ../../share/brief { Brief, Place }
import ../../share/destination { Destination }
import ../../share/planned_visit { PlannedVisit }
import ../../src/desk { Case }
import ./layout { Field }

pub data BriefFields { brief: Brief, destination: Destination }

// The place that's in the form. Until the editor types in a field, it follows what's saved.
helper typed_over(saved: Place) {
  // These can't be one record, since a reload only quotes typing that has changed a record.
  var cemetery: Text? = none
  var plot: Text? = none
  pub live place = Place { cemetery: @cemetery else saved.cemetery, plot: @plot else saved.plot }

  pub fn set_cemetery(text: Str) { @cemetery = text }
  pub fn set_plot(text: Str) { @plot = text }

  pub fn reset() {
    @cemetery = none
    @plot = none
  }
}

pub view BriefForm(case: Case, planned: PlannedVisit, on.send: BriefFields) {
  // The family's message isn't copied in, since it's likely to name the person.
  live saved = case.standing.brief
    else Brief { cemetery: case.request.cemetery, plot: case.request.plot, directions: "" }
  live typed = typed_over(@saved.place())

  // A correction starts at what was saved, so that mending a typo doesn't undo the choice.
  live usual_destination = if planned.purpose is :correction {
    case.standing.destination
  } else {
    some(Destination.same_stone)
  }

  fn send(brief: Brief, destination: Destination) {
    await on.send(BriefFields { brief, destination })
  }

  // allow(unchecked-edit): it's sent with a Seen that has the directions which it replaces.
  <form
    on.submit={
      await send(form)
      form.reset()
      @typed.reset()
    }
  >
    <p class="muted">
      "Volunteers see only these three fields, and the cemetery's note. Leave out anything that hints at the name or the year, or at what others have read."
    </p>
    <div class="fields">
      <Field
        label="Cemetery and town"
        name="cemetery"
        value={@saved.cemetery}
        on.input={@typed.set_cemetery(value)}
        required
      />
      <Field
        label="Section, row and grave"
        name="plot"
        value={@saved.plot}
        on.input={@typed.set_plot(value)}
      />
    </div>
    <div>
      <label>
        "Directions"
        <textarea
          name="directions"
          rows="3"
          value={@saved.directions}
          placeholder="How to find the stone, and which name to read if it has several"
        ></textarea>
      </label>
    </div>
    if planned.number > 1 {
      <DestinationField
        key={planned.number}
        usual={@usual_destination}
        place={@typed.place}
        saved_place={@saved.place()}
      />
    } else {
      <input type="hidden" name="destination" value={Destination.same_stone.name}/>
    }
    <footer><button class="primary">{planned.purpose.label}</button></footer>
  </form>
}

// `usual` is ticked until the editor clicks, or changes the place.
view DestinationField(usual: Destination?, place: Place, saved_place: Place) {
  <fieldset name="destination">
    <legend>"Is this visit to the stone that was last read?"</legend>
    for destination in Destination.all {
      <label>
        // A click outlasts any default, so "The same stone" starts over whenever this editor or
        // another changes the place.
        <input
          key={if destination is :same_stone { some((place, saved_place)) } else { none }}
          type="radio"
          name="destination"
          value={destination.name}
          aria-label={destination.label}
          checked={place == saved_place and usual == destination}
          required
        />
        <span><b>{destination.label}</b> " " <span class="muted">{destination.meaning}</span></span>
      </label>
    }
    <p class="muted">"You can correct this until the visit has a reading, and never afterward."</p>
  </fieldset>
}
