// Where an editor decides between answering and sending volunteers.
import widgets/dialog
import widgets/tabs
import widgets/toasts
import ../../share/cemetery { telling_note }
import ../../share/fit { Fit }
import ../../share/planned_visit { PlannedVisit }
import ../../share/request { Cemetery, Match }
import ../../src/cemeteries
import ../../src/desk { Case }
import ./answer { AnswerForm, Reply }
import ./basis { resting_on }
import ./brief_form { BriefForm, BriefFields }
import ./note_form { NoteForm }

type Choice = answer | visit

pub view Decision(case: Case, fit: Fit, full_match: Match?) {
  live basis = resting_on(case.standing)
  live planned = PlannedVisit.after(case.standing.visit, case.standing.reading_count)
  var choice = if case.standing.reading_count > 0 { Choice.answer } else { Choice.visit }

  // A cemetery whose note stopped volunteers from being sent. No other inquiry may be there to
  // reword it on.
  var cemetery_to_reword: Cemetery? = none

  fn send_volunteers(fields: BriefFields) {
    await @basis.save(seen => {
      saved = await Server.desk.send_volunteers(seen, fields.brief, fields.destination)
      @basis.start_from(saved)
    }) catch e {
      if e.code == telling_note { @cemetery_to_reword = fields.brief.cemetery }
      fail e
    }

    @cemetery_to_reword = none
    toasts.show("The grave is on the volunteers' list.", kind: :success)
  }

  fn send_answer(reply: Reply) {
    question = "Tell {case.family} “{reply.finding.label}”?"
    var detail = "This closes the inquiry, and an answer can't be changed."
    if reply.finding is :confirmed and full_match is some(found) {
      detail = "{found.words()} {detail}"
    }

    if await dialog.confirm(question, detail: detail, accept: "Send") {
      await @basis.save(seen => await Server.desk.answer(seen, reply.finding, reply.message))
      toasts.show("The answer has been sent.", kind: :success)
    }
  }

  <div class="card stack">
    <tabs.Tabs
      id="decision"
      aria-label="Next step"
      items={Choice.all}
      selected={@choice}
      on.select={@choice = value}
    >
      view label(tab) {
        if tab is :answer { "Answer the family" } else { "{@planned.purpose.label}" }
      }
    </tabs.Tabs>
    // Both forms stay drawn, so that a look at one doesn't lose what's typed in the other.
    <tabs.Panel id="decision">
      <div hidden={@choice is not :answer}>
        <AnswerForm fit={fit} full_match={full_match} on.send={await send_answer(value)}/>
      </div>
      <div hidden={@choice is not :visit}>
        <BriefForm case={case} planned={@planned} on.send={await send_volunteers(value)}/>
      </div>
    </tabs.Panel>
  </div>
  if @cemetery_to_reword is some(cemetery) { <NoteToReword cemetery={cemetery}/> }
}

view NoteToReword(cemetery: Cemetery) {
  live note = Server.cemeteries.read_note(cemetery)

  if @note is some(note) { <NoteForm cemetery={cemetery} note={note}/> }
}
