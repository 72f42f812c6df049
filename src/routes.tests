// Plays generated steps on the server and on a plain model of NOTES.md. The proofs say what's never
// saved, and this also checks that all that the rules allow is accepted and shown.
import calls { Edit, Seen }
import server/scenarios { TestClient }
import ../share/brief { Brief }
import ../share/cemetery { CemeteryNote }
import ../share/destination { Destination }
import ../share/finding { Finding }
import ../share/lettering { NameLine, YearLine }
import ../share/request { Cemetery }
import ../share/roles { Role }
import ../share/stage { Stage }
import ./helpers { as_seen, asking_for, brief_with, carving, invited, play, signed_in }
import ./visits { Errand, GraveDetail }

type Person = ann | bo | cy
type Which = oldest | newest

table Sight | surname: Str | died: Str {
  start     | "ŻA?"        | "1912"
  end       | "??K"        | "1912"
  whole     | "żak"        | "1912"
  plain     | "ZAK"        | "1912"
  later     | "żak"        | "1913"
  mixed     | "Ż\u{410}K"  | "1912"  // with a Cyrillic А
}

// A family asks for Żak and 1912. They may also allow Zak, and a year either way.
data Wish { allows_plain: Bool, allows_later: Bool }

// Names that have the same `ground` are of one cemetery.
table Place  | cemetery: Str             | ground: Int {
  tarnow     | "Stary Cmentarz, Tarnów"  | 0
  shouted    | "stary  cmentarz, TARNÓW" | 0
  unaccented | "Stary Cmentarz, Tarnow"  | 1
}

fn Place.brief(self) -> Brief { Brief { ..brief_with(""), cemetery: Cemetery(@cemetery) } }

table Wording | note: Str {
  blank       | " "
  unseen      | "\u{200b}"
  quoted      | "Last read as 19?3r."
  gate        | "Use the north gate."
  later       | "The gate's code is 1913."
}

fn Wording.gives_away(self, wish: Wish) -> Bool { self is :later | :quoted and wish.allows_later }

fn Wording.shown(self) -> Text? {
  if self is :blank | :unseen { none } else { Text(@note) }
}

type Step =
  | ask(Person, Wish)
  | send(Which, Destination, Place)
  | write(Place, Wording)
  | read(Person, Which, Sight)
  | confirm(Which)
  | deny(Which)
  | withdraw(Person, Which)
  | appoint(Person, Role)

type Steps = List<Step> where it.size <= 24

data Read { visit: Int, reader: Person, sight: Sight }

// `insiders` are all who could have seen the hoped-for name. `moves` are the visits to a different
// grave.
data Case {
  family: Person,
  wish: Wish,
  insiders: List<Person>,
  stage: Stage = :received,
  visit: Int = 0,
  place: Place? = none,
  reads: List<Read> = [],
  moves: List<Int> = [],
}

fn Case.counted(self) -> List<Read> { @reads.filter(it => not @moves.any(move => move > it.visit)) }

fn Case.saw(self, wanted: [Sight]) -> Bool { @counted().any(it => wanted.has(it.sight)) }

fn Case.can_be_confirmed(self) -> Bool {
  is_dotted = (@saw([:whole, :later]) or (@saw([:start]) and @saw([:end]))) and not @saw([:plain])
  is_plain = @saw([:plain]) and not @saw([:start, :whole, :later])
  (saw_1912, saw_1913) = (@saw([:start, :end, :whole, :plain]), @saw([:later]))
  (is_dotted or (is_plain and @wish.allows_plain))
    and saw_1912 != saw_1913
    and (saw_1912 or @wish.allows_later)
}

fn Case.can_be_denied(self) -> Bool {
  is_plain = @saw([:plain]) and not @saw([:start, :whole, :later])
  is_later = @saw([:later]) and not @saw([:start, :end, :whole, :plain])
  (is_plain and not @wish.allows_plain) or (is_later and not @wish.allows_later)
}

// `notes` has one for each ground.
data Model { roles: List<Role>, cases: List<Case> = [], notes: List<Wording> = [:blank, :blank] }

fn Model.note(self, case: Case) -> Text? { @notes[(try case.place).ground].shown() }

fn Model.is_editor(self, person: Person) -> Bool { @roles[Int(person)] is :editor | :admin }

fn Model.number(self, which: Which) -> Int {
  if which is :oldest { 1 } else { @cases.size }
}

fn Model.may_read(self, person: Person, case: Case) -> Bool {
  @roles[Int(person)] is :volunteer
    and case.stage is :visiting
    and not case.insiders.has(person)
    and not case.reads.any(it => it.reader == person and it.visit == case.visit)
}

// Returns none if this person may not open the grave.
fn Model.shown(self, person: Person, case: Case) -> List<Text>? {
  if @may_read(person, case) { return some([]) }
  if @roles[Int(person)] is not :volunteer { return none }
  own = try case.reads.last_where(it => it.reader == person)
  case.counted().filter(it => it.visit <= own.visit).map(it => Text(it.sight.surname)).sorted()
}

// Returns false if the step is refused.
fn Model.take_step(edit self, step: Step) -> Bool {
  match step {
    :ask(family, wish) => {
      insiders = Person.all.filter(it => it == family or @is_editor(it))
      @cases.push(Case { family, wish, insiders })
    }
    :send(which, destination, place) => {
      edit case = @cases[@number(which) - 1]
      if case.stage is :answered | :withdrawn { return false }
      if @notes[place.ground].gives_away(case.wish) { return false }
      case.place = place
      if case.visit == 0 or case.reads.any(it => it.visit == case.visit) { case.visit += 1 }
      visit = case.visit
      case.moves.retain(move => move != visit)
      if destination is :different_grave { case.moves.push(visit) }
      case.stage = :visiting
    }
    :write(place, wording) => {
      there = @cases.filter(it => it.stage is :visiting and it.place?.ground == place.ground)
      if there.any(it => wording.gives_away(it.wish)) { return false }
      @notes[place.ground] = wording
    }
    :read(reader, which, sight) => {
      if sight is :mixed or not @may_read(reader, @cases[@number(which) - 1]) { return false }
      edit case = @cases[@number(which) - 1]
      case.reads.push(Read { visit: case.visit, reader, sight })
    }
    :confirm(which) => {
      edit case = @cases[@number(which) - 1]
      if case.stage is not :visiting or not case.can_be_confirmed() { return false }
      case.stage = :answered
    }
    :deny(which) => {
      edit case = @cases[@number(which) - 1]
      if case.stage is not :visiting or not case.can_be_denied() { return false }
      case.stage = :answered
    }
    :withdraw(person, which) => {
      edit case = @cases[@number(which) - 1]
      if case.family != person or case.stage is :answered { return false }
      case.stage = :withdrawn
    }
    :appoint(person, role) => {
      @roles[Int(person)] = role
      if @is_editor(person) {
        for edit case in @cases { case.insiders.push(person) }
      }
    }
  }

  true
}

data Cast { admin: TestClient, clients: List<TestClient>, ids: List<Text> }

// Returns the reply's status. `model` only supplies the inquiries' numbers.
fn Cast.take_step(self, step: Step, model: Model) -> Int {
  reply = match step {
    :ask(family, wish) => {
      other_spellings: List<Text> = if wish.allows_plain { ["Zak"] } else { [] }
      give_or_take = if wish.allows_later { 1 } else { 0 }
      asking = asking_for("Żak", 1912, other_spellings: other_spellings, give_or_take: give_or_take)
      @clients[Int(family)].post_call(Server.inquiries.ask(asking))
    }
    :send(which, destination, place) => {
      seen = as_seen(@admin, model.number(which))
      @admin.post_call(Server.desk.send_volunteers(seen, place.brief(), destination))
    }
    :write(place, wording) => {
      cemetery = place.brief().cemetery
      change =
        Edit.of(@admin.send(Server.cemeteries.read_note(cemetery)), CemeteryNote(wording.note))
      @admin.post_call(Server.cemeteries.save_note(cemetery, change))
    }
    :read(reader, which, sight) => {
      number = model.number(which)
      standing = as_seen(@admin, number).value
      brief = standing.brief else brief_with("")
      seen = Seen.of(Errand { number, visit: standing.visit, brief })
      inscription = carving(NameLine(sight.surname), died: YearLine(sight.died))
      @clients[Int(reader)].post_call(Server.visits.save_reading(seen, inscription, ""))
    }
    :confirm(which) => {
      seen = as_seen(@admin, model.number(which))
      @admin.post_call(Server.desk.answer(seen, Finding.confirmed, ""))
    }
    :deny(which) => {
      seen = as_seen(@admin, model.number(which))
      @admin.post_call(Server.desk.answer(seen, Finding.different, ""))
    }
    :withdraw(person, which) => {
      @clients[Int(person)].post_call(Server.inquiries.withdraw(model.number(which)))
    }
    :appoint(person, role) => @admin.post_call(Server.people.set_role(@ids[Int(person)], role))
  }

  reply.status()
}

fn Cast.expect_to_see(self, model: Model) {
  for index, case in model.cases {
    at_desk = @admin.send(Server.desk.one(index + 1))
    expect (at_desk.standing.stage, at_desk.standing.visit) == (case.stage, case.visit)
    expect at_desk.readings.map(it => it.visit) == case.counted().map(it => it.visit)
    expect at_desk.set_aside.size == case.reads.size - case.counted().size
    expect at_desk.cemetery_note == model.note(case)
    for person in Person.all {
      note = if model.may_read(person, case) { model.note(case) } else { none }
      detail = grave_or_refusal(@clients[Int(person)], index + 1)
      expect detail.map(surnames_in) == model.shown(person, case)
      expect detail?.cemetery_note == note
    }
  }
}

fn grave_or_refusal(reader: TestClient, number: Int) -> GraveDetail? {
  detail = reader.send(Server.visits.one(number)) catch e {
    expect e.kind is :forbidden
    return none
  }

  detail
}

fn surnames_in(detail: GraveDetail) -> List<Text> {
  detail.readings.map(it => Text(it.inscription.surname)).sorted()
}

fn expect_agreement(steps: [Step]) {
  play(() => {
    invitees = Person.all.map(person => invited(person.name, :volunteer))
    cast = Cast {
      admin: signed_in("admin"),
      clients: invitees.map(it => copy it.0),
      ids: invitees.map(it => copy it.1),
    }

    var model = Model { roles: List.filled(3, Role.volunteer) }
    for step in steps {
      status = cast.take_step(step, model)
      expect if model.take_step(step) { status == 200 } else { 400 <= status < 500 }
      cast.expect_to_see(model)
    }
  })
}

test "the server agrees with a plain model of its rules" (wish: Wish, steps: Steps) with scenarios {
  set_time_limit(5m)
  opening: List<Step> = [
    :ask(:ann, wish),
    :send(:oldest, :same_stone, :tarnow),
    :read(:bo, :oldest, :start),
  ]
  expect_agreement(opening + steps)
}

// Generated steps seldom end in an answer that's allowed, so this tries every pair of readings.
test "the server allows the same answers as the model, for every wish" with scenarios {
  set_time_limit(5m)
  wish = Wish { allows_plain: each(false, true), allows_later: each(false, true) }
  first = each(Sight.all)
  var steps = List<Step>()
  for second in Sight.all {
    steps.extend([:ask(:ann, wish), :send(:newest, :same_stone, :tarnow)])
    steps.extend([:read(:bo, :newest, first), :read(:cy, :newest, second)])
    steps.extend([:confirm(:newest), :deny(:newest)])
  }

  expect_agreement(steps)
}
