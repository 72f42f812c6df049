// What happens to a form that's open while someone else changes what it rests on.
import test_tabs { BrowserTab, css, role }
import server/scenarios { TestClient, becomes_true }
import ../share/brief { Brief }
import ../share/destination { Destination }
import ../share/request { Plot }
import ./account { joined, sign_in_by_form, signed_in }
import ./desk { as_seen, brief_with, grave_to_visit, request_visit }
import ./inquiries { asking_for }
import ./main { play }
import ./people { invited }
import ./visits { read_stone, volunteer }

pub fn send_to_plot(editor: TestClient, number: Int, plot: Plot, destination: Destination) {
  brief = Brief { ..brief_with(""), plot }
  editor.send(Server.desk.send_volunteers(as_seen(editor, number), brief, destination))
}

fn end_session(tab: BrowserTab, id: Text) {
  admin = signed_in("admin")
  for is_disabled in [true, false] { admin.send(Server.people.set_disabled(id, is_disabled)) }
  expect becomes_true(1m, () => tab.is_visible("Your session has ended."))
}

fn was_stopped(tab: BrowserTab) -> Bool { tab.has_text(css("body"), "has changed since") }

test "after signing in again, a reading of one grave isn't saved for another"
    with scenarios, test_tabs {
  moves = each(true, false)
  play(() => {
    (editor, (bo, bo_id)) = (signed_in("admin"), invited("bo", :volunteer))
    number = joined("ann").send(Server.inquiries.ask(asking_for("Nowak", 1912)))
    send_to_plot(editor, number, "Grave 7", :same_stone)
    read_stone(volunteer("cy"), number, "Z????????")
    tab = bo.open_tab("/graves/{number}")
    tab.type("Surname", "ZIELIŃSKI")
    tab.type("Year of death", "1887")
    end_session(tab, bo_id)
    if moves { send_to_plot(editor, number, "Grave 9", :different_grave) }
    sign_in_by_form(tab, "bo", "a-password")

    if moves {
      tab.click("Save my reading")
      tab.click("Save")
      expect editor.send(Server.desk.one(number)).readings.is_empty() and was_stopped(tab)
      expect tab.value("Surname") == "ZIELIŃSKI" and tab.value("Year of death") == "1887"
    }

    tab.click("Save my reading")
    tab.click("Save")
    expect editor.send(Server.desk.one(number)).readings.map(it => it.reader).join(" ")
      == if moves { "bo" } else { "cy bo" }
  })
}

test "after signing in again, an editor doesn't overwrite another's directions"
    with scenarios, test_tabs {
  play(() => {
    (number, admin, (eva, eva_id)) =
      (grave_to_visit(joined("ann")), signed_in("admin"), invited("eva", :editor))
    tab = eva.open_tab("/desk/{number}")
    tab.type("Directions", "Take a torch")
    end_session(tab, eva_id)
    request_visit(admin, number, directions: "Behind the oak")
    sign_in_by_form(tab, "eva", "a-password")

    tab.click(role(:button, "Correct the directions"))
    expect as_seen(admin, number).value.brief?.directions == "Behind the oak"
    expect was_stopped(tab) and tab.value("Directions") == "Take a torch"
  })
}

test "after signing in again, an editor doesn't confirm past a new reading"
    with scenarios, test_tabs {
  play(() => {
    (number, admin, (eva, eva_id)) =
      (grave_to_visit(joined("ann")), signed_in("admin"), invited("eva", :editor))
    read_stone(volunteer("bo"), number, "NOWAK", died: "1912")
    tab = eva.open_tab("/desk/{number}")
    tab.click(role(:radio, "Confirmed"))
    end_session(tab, eva_id)
    read_stone(volunteer("cy"), number, "?????")
    sign_in_by_form(tab, "eva", "a-password")

    tab.click("Send answer")
    tab.click("Send")
    expect as_seen(admin, number).value.stage is :visiting and was_stopped(tab)
    tab.click("Send answer")
    tab.click("Send")
    expect admin.send(Server.desk.one(number)).answer?.finding == :confirmed
  })
}
