// The checks on a new inquiry, once each of its fields fits its type. A family is given only the
// first reason that applies:
// 1. Another spelling isn't a surname, or is one too many, whichever they typed first.
// 2. The account has reached its daily limit.
// 3. The surname has no letter.
// 4. The surname, or else another spelling, mixes alphabets.
// 5. The year hasn't come yet.
// `tidied` looks for the first as it drops blanks and repeats, and `check` for the rest.
import calls
import time
import unicode
import server/backend { User }
import ../share/lettering { Surname, carved, has_a_letter, mixes_alphabets }
import ../share/request { Hope, OtherSpellings, Request, max_other_spellings }
import ../share/typed_request { TypedHope, TypedRequest }
import ./access
import ./state { State }

pub fn tidied(typed: TypedRequest) -> Request {
  TypedRequest { hope, cemetery, plot, message } = typed
  Request {
    hope: Hope {
      surname: hope.surname,
      event: hope.event,
      year: hope.year,
      other_spellings: other_spellings(hope),
      give_or_take: hope.give_or_take,
    },
    cemetery,
    plot,
    message,
  }
}

// Drops the blanks and the repeats, and only then counts what's left.
fn other_spellings(hope: TypedHope) -> OtherSpellings {
  // No spelling is made up, and none is lost but for a blank or a repeat.
  claim if succeeds {
    every spelling in result { hope.other_spellings.has(spelling) }
  }

  claim if succeeds {
    every typed in hope.other_spellings {
      unicode.trim(typed).is_empty()
        or carved(typed) == carved(hope.surname)
        or (any spelling in result { carved(spelling) == carved(typed) })
    }
  }

  first = carved(hope.surname)
  var kept = List<Surname>()
  for typed in hope.other_spellings {
    if unicode.trim(typed).is_empty() { continue }
    spelling = as_spelling(typed) else fail not_a_surname(typed)
    characters = carved(spelling)
    if characters == first or kept.any(it => carved(it) == characters) { continue }
    if kept.size == max_other_spellings { fail too_many_spellings() }
    kept.push(spelling)
  }

  OtherSpellings(kept)
}

// `family_id` is the user's id as the rules know it.
pub fn check(db: State, user: User, family_id: Str, now: Moment, hope: Hope) {
  access.check_may_ask(db, user, family_id, now)
  if as_spelling(hope.surname) is none { fail no_letter() }
  check_alphabets(hope)
  if hope.year > time.date(now).year { fail future_year() }
}

// ## What the surname and the other spellings both have to be

// The type alone lets through a surname of just ʼ, which an earlier release could save.
fn as_spelling(typed: Str) -> Surname? {
  claim if result is some(spelling) { spelling == typed }

  spelling = try Surname.of(typed)
  if has_a_letter(spelling) { spelling } else { none }
}

fn check_alphabets(hope: Hope) {
  claim succeeds == hope.spellings().all(spelling => not mixes_alphabets(spelling))

  mixed = hope.spellings().first_where(it => mixes_alphabets(it)) else return
  fail mixed_alphabets(mixed, if mixed == hope.surname { surname_field } else { others_field })
}

// ## What the family is told

const surname_field = "hope.surname"
const others_field = "hope.other_spellings"

fn not_a_surname(typed: Str) -> calls.CallError {
  calls.invalid(
    "“{typed}” isn't a surname. A spelling has up to 40 letters, and may have hyphens, spaces and apostrophes.",
    field: others_field,
  )
}

fn too_many_spellings() -> calls.CallError {
  calls.invalid(
    "Give up to {max_other_spellings} other spellings, counting any that you ticked.",
    field: others_field,
  )
}

fn no_letter() -> calls.CallError {
  calls.invalid("A surname needs at least one letter.", field: surname_field)
}

fn mixed_alphabets(spelling: Str, field: Str) -> calls.CallError {
  calls.invalid(
    "“{spelling}” mixes alphabets, with Latin and Cyrillic letters in one word. Type each word in one alphabet.",
    field: field,
  )
}

fn future_year() -> calls.CallError {
  calls.invalid("That year hasn't come yet.", field: "hope.year")
}
