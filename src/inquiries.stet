// What a family does: asks about a grave, and follows their own inquiries.
import calls
import time
import server/backend { Tx, User }
import server/private_rows { Private }
import ../share/request { Request }
import ./access
import ./state { Asked, State }

pub data OwnInquiry { key number: Int, request: Request }

// The newest come first.
export query mine(user: User, db: State) -> List<OwnInquiry> {
  numbers = db.requests.all_with_key(it => it.family, user.id).keys().reversed()
  numbers.map(number => OwnInquiry { number, request: access.asked(db, user, number).request })
}

// Returns the new inquiry's number.
export mutation ask(edit db: State, edit tx: Tx, request: Request) -> Int {
  if request.hope.year > time.date(tx.now).year {
    fail calls.invalid("That year hasn't come yet.", field: "hope.year")
  }

  number = db.requests.size() + 1
  db.requests.insert(number, Private(tx.user_id, Asked { request, at: tx.now }))
  number
}
