// Every helper that more than one of the server's test files use.
//
// A scene runs the real main on a simulated network, disk and clock. In one, `Server.FILE.NAME(…)`
// makes the call that the page would. A client's `send` sends it and returns the result, or fails
// as it would on the page. `post_call` returns the whole reply.
import calls { Edit, Seen }
import test_tabs { BrowserTab }
import server/scenarios {
  Checkpoint, Reply, TestClient, anonymous, as_user, becomes_true, checkpoint, last_as_reply,
}
import ../share/brief { Brief }
import ../share/cemetery { CemeteryNote }
import ../share/destination { Destination }
import ../share/finding { Finding }
import ../share/fit { Fit }
import ../share/inscription { Inscription }
import ../share/joining { anyone_may_join }
import ../share/lettering { NameLine, Surname, Year, YearLine }
import ../share/pile { Pile }
import ../share/request { Cemetery, Leeway, LifeEvent, Plot, Prose }
import ../share/roles { Role }
import ../share/typed_request { TypedHope, TypedRequest }
import ./account
import ./cemeteries
import ./desk { Standing }
import ./inquiries
import ./main
import ./people
import ./queue
import ./reset
import ./visits { Errand }

// Starts the server and runs a scene.
pub fn play(scene: fn()) { play_on(main.main, scene) }

// Put any settings that the server needs here, as in "LIMIT=5".
pub fn play_on(server: concurrent fn() -> u8, scene: fn()) {
  settings: [Str] = [
    "ADMIN_EMAIL=admin@example.com",
    "ADMIN_PASSWORD=a-password",
    "SMTP={scenarios.mail_relay_address("smtp")}",
    "MAIL_FROM=app@example.com",
    "SITE_URL=https://app.example",
  ]

  scenarios.run(server, settings: settings, scene)
}

// Where a grave is, unless a test says otherwise.
pub const tarnow = "Stary Cmentarz, Tarnów"
const usual_plot = "Section 4, row 2"

// ## Accounts

// The settings in `play` add an admin, who is `signed_in("admin")`.
pub fn signed_in(name: Str) -> TestClient {
  signing_in = Server.account.sign_in("{name}@example.com", "a-password")
  as_user(name).with_login(anonymous().post_call(signing_in))
}

pub fn sign_in_by_form(tab: BrowserTab, name: Str, password: Str) {
  tab.type("Email", "{name}@example.com")
  tab.type("Password", password)
  tab.click("Sign in")
}

pub fn joined(name: Str) -> TestClient {
  if not anyone_may_join { return invited(name).0 }
  since = checkpoint()
  _ = post_join(name, none)
  as_user(name).with_login(post_join(name, mailed_code(name, since)))
}

pub fn post_join(name: Str, code: Text?) -> Reply {
  anonymous().post_call(Server.account.join(name, "{name}@example.com", "a-password", code))
}

pub fn join_by_form(tab: BrowserTab, name: Str) {
  if not anyone_may_join {
    _ = invited(name)
    return sign_in_by_form(tab, name, "a-password")
  }

  tab.click("Create an account")
  tab.type("Email", "{name}@example.com")
  tab.type("Name", name)
  tab.type("Password", "a-password")
  since = checkpoint()
  tab.click("Join")
  tab.type("Code", mailed_code(name, since))
  tab.click("Join")
}

// Returns someone whom the admin has invited, and their account's id.
pub fn invited(name: Str, role: Role = :family) -> (TestClient, Text) {
  (admin, since) = (signed_in("admin"), checkpoint())
  admin.send(Server.people.invite(name, "{name}@example.com", role))
  anonymous().send(Server.reset.set_password(mailed_code(name, since), "a-password"))
  (signed_in(name), id_of(admin, name))
}

pub fn volunteer(name: Str) -> TestClient { invited(name, :volunteer).0 }

pub fn id_of(staff: TestClient, name: Str) -> Text {
  everyone = staff.send(Server.people.list())
  copy (everyone.first_where(it => it.email == "{name}@example.com") else panic("not listed")).id
}

// Returns the code in the newest mail to them, which starts with that or with a link that ends in
// it.
pub fn mailed_code(name: Str, since: Checkpoint) -> Text {
  to_them: Text = "MAIL {name.lower_ascii()}@example.com"
  expect becomes_true(20s, () => not since.outgoing_calls(to_them).is_empty())
  line = copy last_as_reply(since.outgoing_calls(to_them)).body.lines()[0]
  Text(line.cut('#').1 else line)
}

// ## Families

pub fn asking_for(
  surname: Surname,
  year: Year,
  event: LifeEvent = :died,
  other_spellings: List<Text> = [],
  give_or_take: Leeway = 0,
) -> TypedRequest {
  TypedRequest {
    hope: TypedHope { surname, event, year, other_spellings, give_or_take },
    cemetery: tarnow,
    plot: usual_plot,
    message: "",
  }
}

// ## Editors

pub fn brief_with(directions: Prose) -> Brief {
  Brief { cemetery: tarnow, plot: usual_plot, directions }
}

pub fn as_seen(editor: TestClient, number: Int) -> Seen<Standing> {
  Seen.of(editor.send(Server.desk.one(number)).standing)
}

// Sends volunteers, or corrects the latest visit if it has no reading.
pub fn request_visit(
  editor: TestClient,
  number: Int,
  cemetery: Cemetery = tarnow,
  plot: Plot = usual_plot,
  directions: Prose = "",
  destination: Destination = :same_stone,
) {
  brief = Brief { cemetery, plot, directions }
  _ = editor.send(Server.desk.send_volunteers(as_seen(editor, number), brief, destination))
}

// Saves a note as the form on that inquiry would.
pub fn write_note(editor: TestClient, number: Int, note: CemeteryNote) {
  case = editor.send(Server.desk.one(number))
  brief = case.standing.brief else panic("volunteers were sent")
  change = Edit.of<CemeteryNote>(case.cemetery_note else "", note)
  _ = editor.send(Server.cemeteries.save_note(brief.cemetery, change))
}

// The fit and the count of readings, as the editors' list has them.
pub fn listed(editor: TestClient, number: Int) -> (Fit?, Int) {
  entries = Pile.all.flat_map(pile => editor.send(Server.queue.list(pile)).entries)
  entry = entries.first_where(it => it.number == number) else panic("not listed")
  (entry.fit, entry.reading_count)
}

pub fn answer(editor: TestClient, number: Int, finding: Finding) {
  editor.send(Server.desk.answer(as_seen(editor, number), finding, ""))
}

pub fn expect_unsupported(editor: TestClient, number: Int, finding: Finding) {
  expect editor.send(Server.desk.answer(as_seen(editor, number), finding, "")) fails e
    and e.message == "The readings don't support that answer."
}

// ## Volunteers

pub fn errand(reader: TestClient, number: Int) -> Seen<Errand> {
  Seen.of(reader.send(Server.visits.one(number)).grave.errand)
}

pub fn carving(surname: NameLine, died: YearLine = "", born: YearLine = "") -> Inscription {
  Inscription { surname, born, died }
}

pub fn read_stone(
  reader: TestClient,
  number: Int,
  surname: NameLine,
  died: YearLine = "",
  born: YearLine = "",
) {
  reader.send(Server.visits.save_reading(errand(reader, number), carving(surname, died, born), ""))
}

pub fn surnames_shown(reader: TestClient, number: Int) -> List<Text> {
  reader.send(Server.visits.one(number)).readings.map(it => Text(it.inscription.surname))
}

// ## An inquiry that's under way

// Has a family ask about a grave and the admin send volunteers. Returns the inquiry's number.
pub fn grave_to_visit(family: TestClient, surname: Surname = "Nowak", year: Year = 1912) -> Int {
  number = family.send(Server.inquiries.ask(asking_for(surname, year)))
  request_visit(signed_in("admin"), number)
  number
}

// Has a family ask, and a volunteer save each surname and year of death. Returns the inquiry's
// number.
pub fn stone_read_as(family: TestClient, asking: TypedRequest, readings: [(Str, Str)]) -> Int {
  number = family.send(Server.inquiries.ask(asking))
  request_visit(signed_in("admin"), number)
  for i, (surname, died) in readings {
    read_stone(volunteer("reader-{number}-{i}"), number, NameLine(surname), died: YearLine(died))
  }

  number
}
