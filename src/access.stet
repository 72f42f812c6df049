// Who may see and do what. Queries and mutations get their rows from these functions, and don't
// test the user themselves.
import calls
import server/backend { Staff, User }
import server/private_rows { Private }
import ../share/roles { Role }
import ./state { Asked, Inquiry, State }

// A stranger gets the same words whether or not the inquiry exists.
fn no_such_inquiry() -> calls.CallError { calls.not_found("That inquiry can't be found.") }

// ## Families

// Returns none if the row is someone else's.
pub fn own<T>(user: User, stored: Private<T>) -> read T? {
  from stored
  claim if result is not none { stored.owner == user.id }

  stored.read(private_rows.read_as(user.id))
}

pub fn own_inquiry(db: State, user_id: Str, number: Int) -> Inquiry {
  if not db.is_family(user_id, number) { fail no_such_inquiry() }
  db.inquiries.get(number) else fail no_such_inquiry()
}

pub fn own_request(db: State, user: User, number: Int) -> Asked {
  stored = db.requests.get(number) else fail no_such_inquiry()
  own(user, stored) else fail no_such_inquiry()
}

// ## Editors
// The server only makes a Staff for an editor or an admin, and they may see every row.

pub fn for_editor<T>(_staff: Staff, stored: Private<T>) -> read T {
  from stored

  stored.read(private_rows.read_as(stored.owner)) else panic("a row's owner can read it")
}

pub fn any_inquiry(db: State, _staff: Staff, number: Int) -> Inquiry {
  db.inquiries.get(number) else fail no_such_inquiry()
}

pub fn any_request(db: State, staff: Staff, number: Int) -> Asked {
  stored = db.requests.get(number) else fail no_such_inquiry()
  for_editor(staff, stored)
}

pub fn check_may_appoint(staff: Staff, role: Role) {
  if not roles.with_rank(staff.role).may_appoint(role) {
    fail calls.forbidden("Only an admin can appoint an editor or another admin.")
  }
}
