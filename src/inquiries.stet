// What a family does: asks about a grave, and follows their own inquiries.
import calls
import server/backend { After, Tx, User }
import server/private_rows { Private }
import ../share/request { Hope, Request }
import ../share/stage { Stage }
import ../share/stone { Stone }
import ../share/typed_request { TypedRequest }
import ./access
import ./answers { ShownAnswer }
import ./intake
import ./state { Asked, Inquiry, State }

pub data Outcome { answer: ShownAnswer, stone: Stone, reading_count: Int, set_aside_count: Int }

pub data OwnInquiry {
  key number: Int,
  request: Request,
  asked_at: Moment,
  stage: Stage,
  outcome: Outcome?,
}

fn outcome(db: State, user: User, number: Int, hope: Hope) -> Outcome? {
  answer = try access.own_answer(db, user, number)
  inscriptions = access.inscriptions_for_family(db, user, number)
  Outcome {
    answer: answers.shown(db, answer, hope),
    stone: stone.combine(inscriptions),
    reading_count: inscriptions.size,
    set_aside_count: access.set_aside_count_for_family(db, user, number),
  }
}

fn shown(db: State, user: User, number: Int) -> OwnInquiry {
  asked = access.own_request(db, user, number)
  stage = access.own_inquiry(db, user.id, number).stage
  OwnInquiry {
    number,
    request: asked.request,
    asked_at: asked.at,
    stage,
    outcome: outcome(db, user, number, asked.request.hope),
  }
}

// The newest come first.
export query mine(user: User, db: State) -> List<OwnInquiry> {
  numbers = db.requests.all_with_key(it => it.family, user.id).keys().reversed()
  numbers.map(number => shown(db, user, number))
}

export query one(user: User, db: State, number: Int) -> OwnInquiry { shown(db, user, number) }

// Returns the new inquiry's number. There may be any number of blanks and repeats to drop, so
// that's done before the change, where it holds up nobody else's save.
export mutation ask(_user: User, request: TypedRequest) -> After<NewInquiry, Int> {
  After(NewInquiry { request: intake.tidied(request) })
}

data NewInquiry { request: Request }

NewInquiry is backend.Change {
  fn save(self, user: User, edit db: State, edit tx: Tx) -> Int {
    intake.check(db, user, tx.user_id, tx.now, @request.hope)
    number = db.requests.size() + 1
    db.requests.insert(number, Private(tx.user_id, Asked { request: @request, at: tx.now }))
    db.inquiries.insert(number, Inquiry { stage: :received, changed_at: tx.now })
    number
  }
}

// The family doesn't mind how far the inquiry has got, so this needs no Seen.
export mutation withdraw(edit db: State, edit tx: Tx, number: Int) {
  inquiry = access.own_inquiry(db, tx.user_id, number)
  if inquiry.stage is :withdrawn { return }
  if inquiry.stage is :answered {
    fail calls.invalid("This inquiry has already been answered.")
  }

  db.inquiries.put(number, Inquiry { ..inquiry, stage: :withdrawn, changed_at: tx.now })
}
