// What each rule in `State.rules` means. Each function is given the data before and after a change,
// and says whether the change is allowed. rules.tests breaks each one on purpose.
import server/saved_state { Tx }
import ../share/roles { Role }
import ./state { State }

fn is_editor(tx: Tx) -> Bool { tx.role >= Role.editor.rank }

pub fn names_are_own(before: State, after: State, tx: Tx) -> Bool {
  is_editor(tx) or after.names.all_changes(before.names, (id, _, _) => id == tx.user_id)
}

pub fn requests_are_fixed(before: State, after: State, tx: Tx) -> Bool {
  after.requests.all_changes(before.requests, (_, old_request, new_request) => {
    old_request is none and new_request?.owner == tx.user_id
  })
}

pub fn closed_stay_closed(before: State, after: State) -> Bool {
  after.inquiries.all_old_rows(before.inquiries, inquiry => inquiry.stage.is_open())
}

pub fn stages_are_earned(before: State, after: State, tx: Tx) -> Bool {
  after.inquiries.all_changes(before.inquiries, (number, old_inquiry, new_inquiry) => {
    match new_inquiry?.stage {
      none => false
      some(:received) => old_inquiry is none and after.is_family(tx.user_id, number)
      some(:withdrawn) => after.is_family(tx.user_id, number)
      some(:visiting) | some(:answered) => is_editor(tx)
    }
  })
}
