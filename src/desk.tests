import test_tabs { css }
import server/scenarios { TestClient }
import ../share/lettering { Surname, Year }
import ../share/request { Note, Request }
import ./account { joined, signed_in }
import ./inquiries { asking_for }
import ./main { play }
import ./people { invited }

pub fn brief_with(directions: Note) -> Brief {
  Brief { cemetery: "Stary Cmentarz, Tarnów", plot: "Section 4, row 2", directions }
}

pub fn as_seen(editor: TestClient, number: Int) -> Seen<Standing> {
  Seen.of(editor.send(Server.desk.one(number)).standing)
}

pub fn request_visit(editor: TestClient, number: Int, directions: Note = "") {
  editor.send(Server.desk.send_volunteers(as_seen(editor, number), brief_with(directions)))
}

// Has a family ask about a grave and the admin send volunteers. Returns the inquiry's number.
pub fn grave_to_visit(family: TestClient, surname: Surname = "Nowak", year: Year = 1912) -> Int {
  number = family.send(Server.inquiries.ask(asking_for(surname, year)))
  request_visit(signed_in("admin"), number)
  number
}

test "an editor sends volunteers, once the name is out of the directions"
    with scenarios, test_tabs {
  play(() => {
    ann = joined("ann")
    _ = ann.send(Server.inquiries.ask(Request {
      ..asking_for("Nowak", 1912),
      plot: "Grób Nowaków",
    }))

    tab = invited("ewa", :editor).0.open_tab("/desk/1")
    tab.click(css("footer button"))
    expect tab.texts(css(".field-error"))
      == ["“Nowaków” would tell volunteers what the family hopes to find. Put it another way."]

    tab.type("Section, row and grave", "Section 4")
    tab.type("Directions", "Under the lime tree")
    tab.click(css("footer button"))
    expect tab.has_text(css("aside"), "Under the lime tree")
    expect ann.send(Server.inquiries.one(1)).stage is :visiting
  })
}

test "the name and the year are refused in every field of a brief" with scenarios {
  play(() => {
    (number, editor) = (grave_to_visit(joined("ann")), signed_in("admin"))
    for hint in ["NOWAK", "1912"] {
      clean = brief_with("")
      for brief in [
        Brief { ..clean, cemetery: "{hint}." },
        Brief { ..clean, plot: "{hint}." },
        brief_with("{hint}."),
      ] {
        expect editor.send(Server.desk.send_volunteers(as_seen(editor, number), brief)) fails e
          and e.message.starts_with("“{hint}” would tell")
      }
    }
  })
}

test "an editor can't overwrite directions that they haven't seen" with scenarios {
  play(() => {
    (number, editor) = (grave_to_visit(joined("ann")), signed_in("admin"))
    stale = as_seen(editor, number)
    request_visit(invited("ewa", :editor).0, number, directions: "By the gate")
    expect editor.send(Server.desk.send_volunteers(stale, brief_with("By the wall"))) fails e
      and e.code == "changed_elsewhere"
    expect editor.send(Server.desk.one(number)).visits.map(it => it.brief.directions)
      == ["By the gate"]
  })
}

test "volunteers aren't sent for an inquiry that has been withdrawn" with scenarios {
  play(() => {
    (ann, editor) = (joined("ann"), signed_in("admin"))
    number = grave_to_visit(ann)
    ann.send(Server.inquiries.withdraw(number))
    expect request_visit(editor, number) fails e and "{e}".contains("The family has withdrawn")
  })
}
