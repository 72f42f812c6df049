// What a family does: asks about a grave, and follows their own inquiries.
import calls
import time
import unicode
import server/backend { After, Tx, User }
import server/private_rows { Private }
import ../share/lettering { Surname, carved }
import ../share/request { Hope, OtherSpellings, Request, max_other_spellings }
import ../share/stage { Stage }
import ../share/stone { Stone }
import ../share/typed_request { TypedHope, TypedRequest }
import ./access
import ./answers { ShownAnswer }
import ./state { Asked, Inquiry, State }

pub data Outcome { answer: ShownAnswer, stone: Stone, reading_count: Int, set_aside_count: Int }

pub data OwnInquiry {
  key number: Int,
  request: Request,
  asked_at: Moment,
  stage: Stage,
  outcome: Outcome?,
}

fn outcome(db: State, user: User, number: Int, hope: Hope) -> Outcome? {
  answer = try access.own_answer(db, user, number)
  inscriptions = access.inscriptions_for_family(db, user, number)
  Outcome {
    answer: answers.shown(db, answer, hope),
    stone: stone.combine(inscriptions),
    reading_count: inscriptions.size,
    set_aside_count: access.set_aside_count_for_family(db, user, number),
  }
}

fn shown(db: State, user: User, number: Int) -> OwnInquiry {
  asked = access.own_request(db, user, number)
  stage = access.own_inquiry(db, user.id, number).stage
  OwnInquiry {
    number,
    request: asked.request,
    asked_at: asked.at,
    stage,
    outcome: outcome(db, user, number, asked.request.hope),
  }
}

// The newest come first.
export query mine(user: User, db: State) -> List<OwnInquiry> {
  numbers = db.requests.all_with_key(it => it.family, user.id).keys().reversed()
  numbers.map(number => shown(db, user, number))
}

export query one(user: User, db: State, number: Int) -> OwnInquiry { shown(db, user, number) }

// Returns the new inquiry's number. There may be any number of blanks and repeats to drop, so
// that's done before the change, where it holds up nobody else's save.
export mutation ask(_user: User, request: TypedRequest) -> After<NewInquiry, Int> {
  After(NewInquiry { request: tidied(request) })
}

data NewInquiry { request: Request }

NewInquiry is backend.Change {
  fn save(self, user: User, edit db: State, edit tx: Tx) -> Int {
    access.check_may_ask(db, user, tx.user_id, tx.now)
    if not lettering.has_a_letter(@request.hope.surname) {
      fail calls.invalid("A surname needs at least one letter.", field: "hope.surname")
    }

    check_alphabets(@request.hope)
    if @request.hope.year > time.date(tx.now).year {
      fail calls.invalid("That year hasn't come yet.", field: "hope.year")
    }

    number = db.requests.size() + 1
    db.requests.insert(number, Private(tx.user_id, Asked { request: @request, at: tx.now }))
    db.inquiries.insert(number, Inquiry { stage: :received, changed_at: tx.now })
    number
  }
}

fn check_alphabets(hope: Hope) {
  claim succeeds == hope.spellings().all(spelling => not lettering.mixes_alphabets(spelling))

  mixed = hope.spellings().first_where(it => lettering.mixes_alphabets(it)) else return
  fail calls.invalid(
    "“{mixed}” mixes alphabets, with Latin and Cyrillic letters in one word. Type each word in one alphabet.",
    field: if mixed == hope.surname { "hope.surname" } else { "hope.other_spellings" },
  )
}

fn tidied(typed: TypedRequest) -> Request {
  TypedRequest { hope, cemetery, plot, message } = typed
  Request {
    hope: Hope {
      surname: hope.surname,
      event: hope.event,
      year: hope.year,
      other_spellings: other_spellings(hope),
      give_or_take: hope.give_or_take,
    },
    cemetery,
    plot,
    message,
  }
}

// Drops the blanks and the repeats, and only then counts what's left.
fn other_spellings(hope: TypedHope) -> OtherSpellings {
  // No spelling is made up, and none is lost but for a blank or a repeat.
  claim if succeeds {
    every spelling in result { hope.other_spellings.has(spelling) }
  }

  claim if succeeds {
    every typed in hope.other_spellings {
      unicode.trim(typed).is_empty()
        or carved(typed) == carved(hope.surname)
        or (any spelling in result { carved(spelling) == carved(typed) })
    }
  }

  first = carved(hope.surname)
  var kept = List<Surname>()
  for typed in hope.other_spellings {
    if unicode.trim(typed).is_empty() { continue }
    spelling = checked_spelling(typed)
    characters = carved(spelling)
    if characters == first or kept.any(it => carved(it) == characters) { continue }
    if kept.size == max_other_spellings {
      fail calls.invalid(
        "Give up to {max_other_spellings} other spellings, counting any that you ticked.",
        field: "hope.other_spellings",
      )
    }

    kept.push(spelling)
  }

  OtherSpellings(kept)
}

fn checked_spelling(typed: Str) -> Surname {
  claim if succeeds { result == typed }

  if Surname.of(typed) is some(spelling) and lettering.has_a_letter(spelling) { return spelling }
  fail calls.invalid(
    "“{typed}” isn't a surname. A spelling has up to 40 letters, and may have hyphens, spaces and apostrophes.",
    field: "hope.other_spellings",
  )
}

// The family doesn't mind how far the inquiry has got, so this needs no Seen.
export mutation withdraw(edit db: State, edit tx: Tx, number: Int) {
  inquiry = access.own_inquiry(db, tx.user_id, number)
  if inquiry.stage is :withdrawn { return }
  if inquiry.stage is :answered {
    fail calls.invalid("This inquiry has already been answered.")
  }

  db.inquiries.put(number, Inquiry { ..inquiry, stage: :withdrawn, changed_at: tx.now })
}
