// Proves that what a family wrote, or was told, makes no difference to what others are sent when
// they open a grave or an inquiry. Each proof makes a reply, changes the secret and makes it again.
// Nothing calls this code.
import server/backend { User }
import server/private_rows { Private }
import ./inquiries
import ./state { Answer, Asked, State }
import ./visits

// Another request and answer for the inquiry that has this number.
pub data Secret { number: Int, asked: Asked, answer: Answer }

pub fn a_grave_tells_nothing(
  edit db: State,
  user: User,
  opened: Int,
  secret: Secret,
) -> ProofOnly<Bool> fails nothing {
  claim result

  before = outcome(() => visits.one(user, db, opened))
  swap_in(edit db, secret)
  after = outcome(() => visits.one(user, db, opened))
  proof_only(identical(before, after))
}

pub fn families_are_apart(
  edit db: State,
  user: User,
  opened: Int,
  secret: Secret,
) -> ProofOnly<Bool> fails nothing {
  claim result

  if db.requests.get(secret.number)?.owner == user.id { return proof_only(true) }
  before = outcome(() => inquiries.one(user, db, opened))
  swap_in(edit db, secret)
  after = outcome(() => inquiries.one(user, db, opened))
  proof_only(identical(before, after))
}

// Who asked stays the same, and so does whether they've been answered.
fn swap_in(edit db: State, secret: Secret) {
  Secret { number, asked, answer } = secret
  if db.requests.get(number) is some(row) { db.requests.put(number, Private(row.owner, asked)) }
  if db.answers.get(number) is some(row) { db.answers.put(number, Private(row.owner, answer)) }
}

// A refusal could give a secret away too, so it's compared like a reply.
type Outcome<T, E> = replied(T) | refused(E)

fn outcome<T, E>(call: fn() -> T fails E) -> Outcome<T, E> {
  :replied(call() catch failure { return :refused(failure) })
}
