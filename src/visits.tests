import test_tabs { css }
import server/scenarios { TestClient }
import ../share/fit { Fit }
import ../share/roles { Role }
import ./desk
import ./helpers {
  asking_for, carving, errand, grave_to_visit, invited, joined, listed, play, read_stone,
  request_visit, signed_in, surnames_shown, volunteer,
}
import ./inquiries
import ./people

fn numbers_to_read(reader: TestClient) -> List<Int> {
  reader.send(Server.visits.list()).to_read.map(grave => grave.errand.number)
}

test "a volunteer sees the others' readings only after saving their own" with scenarios {
  play(() => {
    (ann, bo, cy) = (joined("ann"), volunteer("bo"), volunteer("cy"))
    (first, second) = (grave_to_visit(ann), grave_to_visit(ann))
    read_stone(bo, first, "NOW??")
    read_stone(cy, second, "?????")
    expect surnames_shown(cy, first).is_empty()
    read_stone(cy, first, "??WAK")
    expect surnames_shown(cy, first) == ["NOW??", "??WAK"]
    expect surnames_shown(bo, first) == ["NOW??", "??WAK"]
  })
}

test "a reading can't be replaced once the others' have been seen" with scenarios {
  play(() => {
    (number, bo) = (grave_to_visit(joined("ann")), volunteer("bo"))
    read_stone(bo, number, "NOW??")
    expect bo.send(Server.visits.save_reading(errand(bo, number), carving("NOWAK"), "")) fails e
      and e.message == "You've already saved your reading for this visit."
    expect surnames_shown(bo, number) == ["NOW??"] and numbers_to_read(bo).is_empty()
  })
}

test "a grave is hidden from volunteers until an editor sends them" with scenarios {
  play(() => {
    (ann, bo) = (joined("ann"), volunteer("bo"))
    number = ann.send(Server.inquiries.ask(asking_for("Nowak", 1912)))
    expect numbers_to_read(bo).is_empty()
    expect bo.send(Server.visits.one(number)) fails e and e.kind is :forbidden
    request_visit(signed_in("admin"), number)
    expect numbers_to_read(bo) == [number]
  })
}

test "nobody reads a stone if they know what's hoped for, or aren't a volunteer" with scenarios {
  play(() => {
    (bo, cy) = (volunteer("bo"), volunteer("cy"))
    number = grave_to_visit(bo)
    saving = Server.visits.save_reading(errand(cy, number), carving("NOWAK"), "")
    expect numbers_to_read(bo).is_empty()
    for other in [bo, joined("ann"), invited("ewa", :editor).0, signed_in("admin")] {
      expect other.send(saving) fails e and e.kind is :forbidden
      expect other.send(Server.visits.one(number)) fails e and e.kind is :forbidden
    }
  })
}

test "an editor who becomes a volunteer reads only for later inquiries" with scenarios {
  play(() => {
    (ann, bo, (ewa, ewa_id)) = (joined("ann"), volunteer("bo"), invited("ewa", :editor))
    seen_as_editor = grave_to_visit(ann)
    for role in [Role.family, Role.volunteer] {
      signed_in("admin").send(Server.people.set_role(ewa_id, role))
    }

    later = grave_to_visit(ann)
    expect numbers_to_read(ewa) == [later]
    saving = Server.visits.save_reading(errand(bo, seen_as_editor), carving("NOWAK"), "")
    expect ewa.send(saving) fails e and e.message.starts_with("You were an editor")
  })
}

test "each time that someone stops being an editor or an admin is remembered" with scenarios {
  play(() => {
    (ann, admin, (ewa, ewa_id)) = (joined("ann"), signed_in("admin"), invited("ewa", :volunteer))
    for role in [Role.editor, Role.admin] {
      admin.send(Server.people.set_role(ewa_id, role))
      _ = grave_to_visit(ann)
      admin.send(Server.people.set_role(ewa_id, :volunteer))
      later = grave_to_visit(ann)
      expect numbers_to_read(ewa) == [later]
    }
  })
}

test "an editor who is invited again as a volunteer is a former editor too" with scenarios {
  play(() => {
    ann = joined("ann")
    signed_in("admin").send(Server.people.invite("ewa", "ewa@example.com", :editor))
    _ = grave_to_visit(ann)
    ewa = volunteer("ewa")
    later = grave_to_visit(ann)
    expect numbers_to_read(ewa) == [later]
  })
}

test "an empty reading needs a remark" with scenarios {
  play(() => {
    (number, bo) = (grave_to_visit(joined("ann")), volunteer("bo"))
    expect bo.send(Server.visits.save_reading(errand(bo, number), carving(" "), " ")) fails e
      and e.kind is :invalid
    bo.send(Server.visits.save_reading(errand(bo, number), carving(""), "The stone has fallen."))
  })
}

// ## Through the page

test "a volunteer types a reading with the Polish keys, checks it and saves it"
    with scenarios, test_tabs {
  play(() => {
    number = grave_to_visit(joined("ann"), surname: "Żółtek")
    read_stone(volunteer("cy"), number, "???T??", died: "??12")
    tab = volunteer("bo").open_tab("/")
    tab.click("Stary Cmentarz, Tarnów")
    expect tab.has_text(css("#reading"), "Type a worn hyphen as a ? with no spaces")
    tab.type("Surname", "ż")
    for key in ["Ó", "Ł", "?", "?", "?"] { tab.click(key) }
    tab.type("Year of death", "19")
    tab.click("Save my reading")
    expect tab.is_visible("Type four digits, with a ? for each one that you can't read.")
    tab.type("Year of death", "19??")
    tab.type("Year of birth", "18?0")
    expect tab.texts(css(".line")) == ["Ż Ó Ł ? ? ?", "born 1 8 ? 0", "died 1 9 ? ?"]

    tab.click("Save my reading")
    lines = ["ŻÓŁ???", "18?0", "19??"].map(line => "\u{2068}{line}\u{2069}")
    expect tab.is_visible("Save “{lines.join(" · ")}”?")
      and tab.has_text(css("dialog"), "6 characters")
    tab.click("Look again")
    expect not tab.received_text().contains("???T??")
    tab.click("Save my reading")
    tab.click("Save")
    expect tab.texts(css(".carving")) == ["Ż Ó Ł T ? ?", "1 8 ? 0", "1 9 1 2"]
    expect not tab.received_text().contains("Żółtek")
  })
}

test "a volunteer's lists have the graves that wait, and those that they've read"
    with scenarios, test_tabs {
  play(() => {
    (ann, bo) = (joined("ann"), volunteer("bo"))
    tab = bo.open_tab("/")
    expect tab.is_visible("No grave is waiting for you.")
    for _ in 1..=5 { _ = grave_to_visit(ann) }
    read_stone(volunteer("cy"), 2, "NOW??")
    for number in [3, 4] { read_stone(bo, number, "NOW??") }
    for number in [4, 5] { ann.send(Server.inquiries.withdraw(number)) }

    tab.reload()
    expect tab.texts(css("#to-read .badge")) == ["0 readings", "1 reading"]
    expect tab.texts(css("#read small")) == ["No. 4 · Section 4, row 2", "No. 3 · Section 4, row 2"]
    expect tab.texts(css("#read .badge")) == ["Closed", "Open"]
    tab.type("Cemetery or town", "tarnow")
    expect tab.count(css("#to-read li")) == 2
    tab.type("Cemetery or town", "Lublin")
    expect tab.is_visible("No grave is waiting there.")
  })
}

test "a surname that mixes alphabets is refused, and a ? takes the missing letter's place"
    with scenarios, test_tabs {
  mixed = each("КОВАЛЬСК\u{49}Й", "КОВАЛЬС?\u{49}Й")  // with a Latin I
  play(() => {
    (number, editor) = (grave_to_visit(joined("ann"), surname: "Ковальскій"), signed_in("admin"))
    tab = volunteer("bo").open_tab("/graves/{number}")
    tab.type("Surname", mixed)
    tab.type("Year of death", "1912")
    tab.click("Save my reading")
    tab.click("Save")
    expect editor.send(Server.desk.one(number)).readings.is_empty()
    expect tab.texts(css("div:has(> label > #surname) > .field-error")) == [
      "This mixes alphabets, with Latin and Cyrillic letters in one word. Type a ? for a letter that your keyboard lacks.",
    ]
    expect tab.value("Surname") == mixed and tab.value("Year of death") == "1912"

    tab.type("Surname", "КОВАЛЬСК?Й")
    tab.click("Save my reading")
    tab.click("Save")
    expect listed(editor, number) == (some(Fit.possible), 1)
    read_stone(volunteer("cy"), number, "КОВАЛЬСКІЙ")
    expect listed(editor, number) == (some(Fit.matches), 2)
  })
}

// A scene has no layout, so this checks that the browser is left to work out each direction.
test "a name in Hebrew runs from right to left" with scenarios, test_tabs {
  play(() => {
    tab = volunteer("bo").open_tab("/graves/{grave_to_visit(joined("ann"), surname: "שפירא")}")
    tab.type("Surname", "שפי??")
    expect tab.attribute("Surname", "dir") == "auto"
    expect tab.attribute(css(".carving"), "dir") == "auto"
    tab.click("Save my reading")
    expect tab.has_text(css("dialog"), "“\u{2068}שפי??\u{2069}”")
    tab.click("Save")
    expect tab.attribute(css(".grid"), "dir") == "auto"

    // The labels mustn't decide it.
    expect tab.count(css(".grid [dir=ltr]")) == tab.count(css(".grid caption, .grid th"))
  })
}
