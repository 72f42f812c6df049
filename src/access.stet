// Who may see and do what. Queries and mutations get their rows from these functions, and don't
// test the user themselves.
import calls
import server/backend { Staff, User }
import server/private_rows
import ../share/roles { Role }
import ./state { Asked, State }

// What a family asked, for that family.
pub fn asked(db: State, user: User, number: Int) -> Asked {
  stored = db.requests.get(number) else fail no_such_inquiry()
  stored.read(private_rows.read_as(user.id)) else fail no_such_inquiry()
}

// A stranger gets the same words whether or not the inquiry exists.
fn no_such_inquiry() -> calls.CallError { calls.not_found("That inquiry can't be found.") }

pub fn check_may_appoint(staff: Staff, role: Role) {
  if not roles.with_rank(staff.role).may_appoint(role) {
    fail calls.forbidden("Only an admin can appoint an editor or another admin.")
  }
}
