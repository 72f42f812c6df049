// Who may see and do what. Queries and mutations get their rows from these functions, and don't
// test the user themselves.
import calls
import server/backend { User }
import server/private_rows
import ./state { Asked, State }

// What a family asked, for that family.
pub fn asked(db: State, user: User, number: Int) -> Asked {
  stored = db.requests.get(number) else fail no_such_inquiry()
  stored.read(private_rows.read_as(user.id)) else fail no_such_inquiry()
}

// A stranger gets the same words whether or not the inquiry exists.
fn no_such_inquiry() -> calls.CallError { calls.not_found("That inquiry can't be found.") }
