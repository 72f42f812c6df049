// What each rule in `State.rules` means. Each function is given the data before and after a change,
// and says whether the change is allowed. rules.tests breaks each one on purpose.
import server/private_rows { Private }
import server/saved_state { Tx }
import ../share/roles { Role }
import ./giveaway
import ./state { State }

fn is_editor(tx: Tx) -> Bool { tx.role >= Role.editor.rank }

pub fn names_are_own(before: State, after: State, tx: Tx) -> Bool {
  is_editor(tx) or after.names.all_changes(before.names, (id, _, _) => id == tx.user_id)
}

pub fn requests_are_fixed(before: State, after: State, tx: Tx) -> Bool {
  after.requests.all_changes(before.requests, (_, old_request, new_request) => {
    old_request is none and new_request?.owner == tx.user_id
  })
}

pub fn closed_stay_closed(before: State, after: State) -> Bool {
  after.inquiries.all_old_rows(before.inquiries, inquiry => inquiry.stage.is_open())
}

pub fn stages_are_earned(before: State, after: State, tx: Tx) -> Bool {
  after.inquiries.all_changes(before.inquiries, (number, old_inquiry, new_inquiry) => {
    match new_inquiry?.stage {
      none => false
      some(:received) => old_inquiry is none and after.is_family(tx.user_id, number)
      some(:withdrawn) => after.is_family(tx.user_id, number)
      some(:visiting) | some(:answered) => is_editor(tx)
    }
  })
}

pub fn briefs_are_blind(before: State, after: State, tx: Tx) -> Bool {
  after.visits.all_changes(before.visits, ((number, _), _, new_visit) => {
    visit = new_visit else return false
    stored = after.requests.get(number) else return false
    asked = inside(stored) else return false
    is_editor(tx) and giveaway.find_in_brief(visit.brief, asked.request.hope) is none
  })
}

// A rule has to see a row whoever owns it. All that leaves this module is yes or no.
fn inside<T>(stored: Private<T>) -> read T? {
  from stored

  stored.read(private_rows.read_as(stored.owner))
}
