import test_tabs { css, role }
import server/scenarios { becomes_true, wait }
import ./helpers {
  asking_for, grave_to_visit, invited, joined, play, read_stone, request_visit, signed_in,
  stone_read_as, tarnow, volunteer,
}
import ./inquiries
import ./people

test "the desk sorts inquiries by whose turn it is" with scenarios, test_tabs {
  play(() => {
    (ann, bo, editor) = (joined("ann"), volunteer("bo"), signed_in("admin"))
    _ = ann.send(Server.inquiries.ask(asking_for("Bąk", 1901)))
    for year in 1902..=1905 { _ = grave_to_visit(ann, year: year) }
    read_stone(bo, 3, "NOW??", died: "1902")
    request_visit(editor, 3)
    ann.send(Server.inquiries.withdraw(5))
    wait(3h)
    read_stone(bo, 2, "NOW??", died: "1902")
    read_stone(volunteer("cy"), 2, "??WAK")
    wait(61m)

    tab = editor.open_tab("/")
    place = "Stary Cmentarz, Tarnów ann"
    expect tab.texts(role(:tab)) == ["Your turn 2", "With volunteers 2", "Closed 1"]
    expect tab.texts(css("tbody tr")) == [
      "Bąk, died 1901 1 {place} New 0 4 hours ago",
      "Nowak, died 1902 2 {place} Readings in 2 Matches 1 hour ago",
    ]
    tab.click("With volunteers 2")
    expect tab.texts(css("tbody tr")) == [
      "Nowak, died 1903 3 {place} Awaiting a visit 1 Doesn't fit 4 hours ago",
      "Nowak, died 1904 4 {place} Awaiting a visit 0 4 hours ago",
    ]
    tab.click("Closed 1")
    tab.click("Nowak, died 1905")
    expect tab.address() == "/desk/5"
  })
}

test "a search finds an inquiry by any of its spellings" with scenarios, test_tabs {
  play(() => {
    ann = joined("ann")
    _ = ann.send(Server.inquiries.ask(asking_for("Nowak", 1901)))
    asking = asking_for("Nowak", 1912, other_spellings: ["Nowakowa", "Novák"], give_or_take: 2)
    _ = stone_read_as(ann, asking, [("NOW???WA", "19?4"), ("???AKO??", "1?14")])
    tab = signed_in("admin").open_tab("/desk")
    for spelling in ["Nowakowa", "Novák"] {
      tab.type(css("input[type=search]"), "Nowak")
      wait(1s)
      expect tab.count(css("tbody tr")) == 2
      tab.type(css("input[type=search]"), spelling)
      wait(1s)
      expect tab.texts(css("tbody tr")) == [
        "Nowak, died 1912 ± 2 Or Nowakowa, Novák 2 Stary Cmentarz, Tarnów ann Readings in 2 Matches now",
      ]
    }
  })
}

test "the desk lists the cemetery that the family typed, wherever volunteers were sent"
    with scenarios, test_tabs {
  play(() => {
    (ann, editor) = (joined("ann"), signed_in("admin"))
    family = ann.open_tab("/inquiries/new")
    family.type("Surname", "Nowak")
    family.type("Other spellings", "Nowack; Novak;;nowak")
    family.type("Year", "1912")
    family.type("Cemetery and town", "the old cemetery")
    family.click("Send inquiry")
    expect ann.send(Server.inquiries.one(1)).request.hope.spellings()
      == ["Nowak", "Nowack", "Novak"]

    request_visit(editor, 1, cemetery: tarnow)
    expect volunteer("bo").open_tab("/").has_text(css("#to-read"), tarnow)
    office = editor.open_tab("/desk?pile=out")
    expect office.has_text(css("tbody"), "the old cemetery")
    expect not office.has_text(css("tbody"), tarnow)

    ann.send(Server.inquiries.withdraw(1))
    office.visit("/desk/1")
    expect office.is_visible("The family withdrew this before anyone had read the stone.")
  })
}

test "an empty desk says so" with scenarios, test_tabs {
  play(() => {
    expect signed_in("admin").open_tab("/").is_visible("Nothing is waiting for an editor.")
  })
}

test "a desk that's left open isn't sent new inquiries once its editor is demoted"
    with scenarios, test_tabs {
  play(() => {
    (ann, (ewa, ewa_id)) = (joined("ann"), invited("ewa", :editor))
    tab = ewa.open_tab("/desk")
    _ = ann.send(Server.inquiries.ask(asking_for("Nowak", 1912)))
    expect becomes_true(15s, () => tab.received_text().contains("Nowak"))
    signed_in("admin").send(Server.people.set_role(ewa_id, :volunteer))
    _ = ann.send(Server.inquiries.ask(asking_for("Kowalski", 1912)))
    wait(1m)
    expect not tab.received_text().contains("Kowalski")
  })
}
