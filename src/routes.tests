// Plays generated steps on the server and on a plain model of NOTES.md. The proofs say what's never
// saved, and this also checks that all that the rules allow is accepted and shown.
import calls { Seen }
import server/scenarios { TestClient }
import ../share/destination { Destination }
import ../share/finding { Finding }
import ../share/lettering { NameLine }
import ../share/roles { Role }
import ../share/stage { Stage }
import ./account { signed_in }
import ./desk { as_seen, brief_with }
import ./inquiries { asking_for }
import ./main { play }
import ./people { invited }
import ./visits { Errand, carving }

type Person = ann | bo | cy
type Which = oldest | newest

table Sight | surname: Str {
  start     | "ŻA?"
  end       | "??K"
  whole     | "żak"
  plain     | "ZAK"
}

type Step =
  | ask(Person)
  | send(Which, Destination)
  | read(Person, Which, Sight)
  | confirm(Which)
  | deny(Which)
  | withdraw(Person, Which)
  | appoint(Person, Role)

type Steps = List<Step> where it.size <= 24

data Read { visit: Int, reader: Person, sight: Sight }

// `insiders` are all who could have seen the hoped-for name. `moves` are the visits to a different
// grave.
data Case {
  family: Person,
  insiders: List<Person>,
  stage: Stage = :received,
  visit: Int = 0,
  reads: List<Read> = [],
  moves: List<Int> = [],
}

fn Case.counted(self) -> List<Read> { @reads.filter(it => not @moves.any(move => move > it.visit)) }

data Model { roles: List<Role>, cases: List<Case> = [] }

fn Model.is_editor(self, person: Person) -> Bool { @roles[Int(person)] is :editor | :admin }

fn Model.number(self, which: Which) -> Int {
  if which is :oldest { 1 } else { @cases.size }
}

fn Model.may_read(self, person: Person, case: Case) -> Bool {
  @roles[Int(person)] is :volunteer
    and case.stage is :visiting
    and not case.insiders.has(person)
    and not case.reads.any(it => it.reader == person and it.visit == case.visit)
}

// Returns none if this person may not open the grave.
fn Model.shown(self, person: Person, case: Case) -> List<Text>? {
  if @may_read(person, case) { return some([]) }
  if @roles[Int(person)] is not :volunteer { return none }
  own = try case.reads.last_where(it => it.reader == person)
  case.counted().filter(it => it.visit <= own.visit).map(it => Text(it.sight.surname)).sorted()
}

// Returns false if the step is refused.
fn Model.take_step(edit self, step: Step) -> Bool {
  match step {
    :ask(family) => {
      insiders = Person.all.filter(it => it == family or @is_editor(it))
      @cases.push(Case { family, insiders })
    }
    :send(which, destination) => {
      edit case = @cases[@number(which) - 1]
      if case.stage is :answered | :withdrawn { return false }
      if case.visit == 0 or case.reads.any(it => it.visit == case.visit) { case.visit += 1 }
      visit = case.visit
      case.moves.retain(move => move != visit)
      if destination is :different_grave { case.moves.push(visit) }
      case.stage = :visiting
    }
    :read(reader, which, sight) => {
      if not @may_read(reader, @cases[@number(which) - 1]) { return false }
      edit case = @cases[@number(which) - 1]
      case.reads.push(Read { visit: case.visit, reader, sight })
    }
    :confirm(which) => {
      edit case = @cases[@number(which) - 1]
      sights = case.counted().map(it => it.sight)
      is_complete = sights.has(:whole) or (sights.has(:start) and sights.has(:end))
      if case.stage is not :visiting or not is_complete or sights.has(:plain) { return false }
      case.stage = :answered
    }
    :deny(which) => {
      edit case = @cases[@number(which) - 1]
      sights = case.counted().map(it => it.sight)
      saw_the_dot = sights.has(:whole) or sights.has(:start)
      if case.stage is not :visiting or saw_the_dot or not sights.has(:plain) { return false }
      case.stage = :answered
    }
    :withdraw(person, which) => {
      edit case = @cases[@number(which) - 1]
      if case.family != person or case.stage is :answered { return false }
      case.stage = :withdrawn
    }
    :appoint(person, role) => {
      @roles[Int(person)] = role
      if @is_editor(person) {
        for edit case in @cases { case.insiders.push(person) }
      }
    }
  }

  true
}

data Cast { admin: TestClient, clients: List<TestClient>, ids: List<Text> }

// Returns the reply's status. `model` only supplies the inquiries' numbers.
fn Cast.take_step(self, step: Step, model: Model) -> Int {
  reply = match step {
    :ask(family) => @clients[Int(family)].post_call(Server.inquiries.ask(asking_for("Żak", 1912)))
    :send(which, destination) => {
      seen = as_seen(@admin, model.number(which))
      @admin.post_call(Server.desk.send_volunteers(seen, brief_with(""), destination))
    }
    :read(reader, which, sight) => {
      number = model.number(which)
      visit = as_seen(@admin, number).value.visit
      seen = Seen.of(Errand { number, visit, brief: brief_with("") })
      inscription = carving(NameLine(sight.surname), died: "1912")
      @clients[Int(reader)].post_call(Server.visits.save_reading(seen, inscription, ""))
    }
    :confirm(which) => {
      seen = as_seen(@admin, model.number(which))
      @admin.post_call(Server.desk.answer(seen, Finding.confirmed, ""))
    }
    :deny(which) => {
      seen = as_seen(@admin, model.number(which))
      @admin.post_call(Server.desk.answer(seen, Finding.different, ""))
    }
    :withdraw(person, which) => {
      @clients[Int(person)].post_call(Server.inquiries.withdraw(model.number(which)))
    }
    :appoint(person, role) => @admin.post_call(Server.people.set_role(@ids[Int(person)], role))
  }

  reply.status()
}

fn Cast.expect_to_see(self, model: Model) {
  for index, case in model.cases {
    at_desk = @admin.send(Server.desk.one(index + 1))
    expect (at_desk.standing.stage, at_desk.standing.visit) == (case.stage, case.visit)
    expect at_desk.readings.map(it => it.visit) == case.counted().map(it => it.visit)
    expect at_desk.set_aside.size == case.reads.size - case.counted().size
    for person in Person.all {
      expect surnames_or_refusal(@clients[Int(person)], index + 1) == model.shown(person, case)
    }
  }
}

fn surnames_or_refusal(reader: TestClient, number: Int) -> List<Text>? {
  detail = reader.send(Server.visits.one(number)) catch e {
    expect e.kind is :forbidden
    return none
  }

  detail.readings.map(it => Text(it.inscription.surname)).sorted()
}

test "the server agrees with a plain model of its rules" (steps: Steps) with scenarios {
  set_time_limit(5m)
  play(() => {
    invitees = Person.all.map(person => invited(person.name, :volunteer))
    cast = Cast {
      admin: signed_in("admin"),
      clients: invitees.map(it => copy it.0),
      ids: invitees.map(it => copy it.1),
    }

    var model = Model { roles: List.filled(3, Role.volunteer) }
    opening: List<Step> = [:ask(:ann), :send(:oldest, :same_stone), :read(:bo, :oldest, :start)]
    for step in opening + steps {
      status = cast.take_step(step, model)
      expect if model.take_step(step) { status == 200 } else { 400 <= status < 500 }
      cast.expect_to_see(model)
    }
  })
}
