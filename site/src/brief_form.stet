// The form in which an editor tells volunteers where to go.
import ../../share/brief { Brief }
import ../../share/destination { Destination }
import ../../share/planned_visit { PlannedVisit }
import ../../src/desk { Case }
import ./layout { Field }

pub data BriefFields { brief: Brief, destination: Destination }

data Place { cemetery: Text, plot: Text }

pub view BriefForm(case: Case, planned: PlannedVisit, on.send: BriefFields) {
  // The family's message isn't copied in, since it's likely to name the person.
  live suggested = case.standing.brief
    else Brief { cemetery: case.request.cemetery, plot: case.request.plot, directions: "" }

  // These are none until the editor types in their fields.
  var typed_cemetery: Text? = none
  var typed_plot: Text? = none
  live place = Place {
    cemetery: @typed_cemetery else @suggested.cemetery,
    plot: @typed_plot else @suggested.plot,
  }

  // A correction starts at what was saved, so that mending a typo doesn't undo the choice.
  live usual_destination = if planned.purpose is :correction {
    case.standing.destination
  } else {
    some(Destination.same_stone)
  }

  fn send(brief: Brief, destination: Destination) {
    await on.send(BriefFields { brief, destination })
  }

  // allow(unchecked-edit): it's sent with a Seen that has the directions which it replaces.
  <form
    on.submit={
      await send(form)
      form.reset()
      @typed_cemetery = none
      @typed_plot = none
    }
  >
    <p class="muted">
      "Volunteers see only these three fields, and the cemetery's note. Leave out anything that hints at the name or the year, or at what others have read."
    </p>
    <div class="fields">
      <Field
        label="Cemetery and town"
        name="cemetery"
        value={@suggested.cemetery}
        on.input={@typed_cemetery = value}
        required
      />
      <Field
        label="Section, row and grave"
        name="plot"
        value={@suggested.plot}
        on.input={@typed_plot = value}
      />
    </div>
    <div>
      <label>
        "Directions"
        <textarea
          name="directions"
          rows="3"
          value={@suggested.directions}
          placeholder="How to find the stone, and which name to read if it has several"
        ></textarea>
      </label>
    </div>
    if planned.number > 1 {
      <DestinationField
        key={planned.number}
        usual={@usual_destination}
        place={@place}
        saved_place={Place { cemetery: @suggested.cemetery, plot: @suggested.plot }}
      />
    } else {
      <input type="hidden" name="destination" value={Destination.same_stone.name}/>
    }
    <footer><button class="primary">{planned.purpose.label}</button></footer>
  </form>
}

// `usual` is ticked until the editor clicks, or changes the place.
view DestinationField(usual: Destination?, place: Place, saved_place: Place) {
  <fieldset name="destination">
    <legend>"Is this visit to the stone that was last read?"</legend>
    for destination in Destination.all {
      <label>
        // A click outlasts any default, so "The same stone" starts over whenever this editor or
        // another changes the place.
        <input
          key={if destination is :same_stone { some((place, saved_place)) } else { none }}
          type="radio"
          name="destination"
          value={destination.name}
          aria-label={destination.label}
          checked={place == saved_place and usual == destination}
          required
        />
        <span><b>{destination.label}</b> " " <span class="muted">{destination.meaning}</span></span>
      </label>
    }
    <p class="muted">"You can correct this until the visit has a reading, and never afterward."</p>
  </fieldset>
}
