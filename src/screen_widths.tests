// How the screens fit a phone, and other widths. These tests need a real browser, so they run in
// Chromium.
import calls { Edit }
import test_tabs { BrowserTab, css, open_tab, role }
import server/scenarios
import ../share/cemetery { CemeteryNote }
import ../share/lettering { NameLine, Surname, YearLine }
import ../share/request { Cemetery, Plot, Prose }
import ../share/typed_request { TypedRequest }
import ./account
import ./desk
import ./helpers {
  answer, as_seen, asking_for, carving, errand, joined, play, read_stone, request_visit, signed_in,
  volunteer, write_note,
}
import ./inquiries
import ./people
import ./state { UserName }
import ./visits

const phone_width = 390

fn expect_to_fit(tab: BrowserTab) {
  // A phone that's held sideways also shows the person's name.
  tab.resize(844, phone_width)
  expect not tab.overflows_horizontally(css("html"))
  tab.resize(phone_width, 800)
  expect not tab.overflows_horizontally(css("html"))

  // These would cut off or scroll what's too wide for them, and leave the page as it is.
  for box in [
    "main",
    "dialog",
    "#notices",
    ".card",
    "table:not(.grid)",
    ":has(> table:not(.grid))",
  ] {
    expect tab.count(css(box)) == 0 or not tab.overflows_horizontally(css(box))
  }
}

test "on a phone, only the table of readings scrolls sideways" with scenarios, test_tabs {
  set_time_limit(2m)
  (start, plot) = each(
    ("WIŚNIEWSKA-KOWALSK", Text("Grave 7")),
    ("SZCZEPANOWSK", Text("Grave 7")),
    ("KOWALSK", "kwatera4".repeat(10)),
  )

  play(() => {
    (ann, bo, editor) = (joined("ann"), volunteer("bo"), signed_in("admin"))
    number = ann.send(Server.inquiries.ask(asking_for(Surname("{start}A"), 1912)))
    request_visit(editor, number, plot: Plot(plot))
    read_stone(bo, number, NameLine("{start}A"))
    read_stone(volunteer("cy"), number, NameLine("{start}I"))
    for tab in [bo.open_tab("/graves/{number}"), editor.open_tab("/desk/{number}")] {
      expect_to_fit(tab)
      tab.scroll_by(css(".scroller"), 1000.0, 0.0)
      disagreement = tab.bounding_box(css(".grid .disputed"))
      expect disagreement.x >= 0.0 and disagreement.x + disagreement.width <= F64(phone_width)
    }

    answer(editor, number, :possible)
    expect_to_fit(ann.open_tab("/inquiries/{number}"))
  })
}

fn expect_all_to_fit(tab: BrowserTab, addresses: [Str]) {
  for address in addresses {
    tab.visit(address)
    expect_to_fit(tab)
  }
}

test "the welcome screen's caption keeps each reading on one line, at any width"
    with scenarios, test_tabs {
  set_time_limit(2m)
  play(() => {
    tab = open_tab("/")
    expect tab.texts(css("figcaption"))
      == ["Say that one volunteer reads W?ŚNI??SK?, and another ?ISN??WS?A."]
    for width in [1280, phone_width] + List.filled_by(30, i => 300 + 20 * i) {
      tab.resize(width, 800)
      readings = tab.bounding_boxes(css("figcaption .quoted"))
      expect readings.size == 2 and readings.all(box => box.height < 20.0)
    }
  })
}

// The longest text that a field takes, with nowhere to break a line.
fn longest(filler: Str, length: Int) -> Text { filler.repeat(length / filler.char_count()) }

test "no screen is wider than a phone, whatever anyone has typed" with scenarios, test_tabs {
  set_time_limit(5m)
  filler = each("M", "ش", "m\u{a0}")
  (place, prose) = (longest(filler, 150), Prose(longest(filler, 2_000)))
  (cemetery, plot) = (Cemetery(place), Plot(place))
  stem = "W".repeat(34)
  play(() => {
    (ann, bo, cy, editor) = (joined("ann"), volunteer("bo"), volunteer("cy"), signed_in("admin"))
    name = UserName(longest(filler, 100))
    for person in [ann, bo, cy, editor] {
      _ = person.send(Server.account.rename(Edit.of(person.send(Server.account.me()).name, name)))
    }

    editor.send(Server.people.invite(name, "{"m".repeat(60)}@{"m".repeat(60)}.example", :editor))

    // The family's form, with suggestions, a refusal, and typing that's quoted after a reload.
    family = ann.open_tab("/inquiries/new")
    family.type("Surname", "{stem}K")
    family.click(role(:checkbox, "{stem}KOWIE"))
    family.type("Other spellings", place)
    family.type("Year", "1912")
    family.type("Cemetery and town", place)
    family.click("Send inquiry")
    expect family.count(css(".field-error")) == 1
    expect_to_fit(family)
    family.reload()
    expect_to_fit(family)

    other_spellings = ["Ж".repeat(40), "{stem}WWWWWW"]
    number = ann.send(Server.inquiries.ask(TypedRequest {
      hope: asking_for(Surname("{stem}K"), 1912, other_spellings: other_spellings).hope,
      cemetery,
      plot,
      message: prose,
    }))

    // The editor's form, with a refusal that quotes the name.
    office = editor.open_tab("/desk/{number}")
    office.type("Directions", "{stem}K")
    office.click(role(:button, "Send volunteers"))
    expect office.count(css(".field-error")) == 1
    expect_to_fit(office)
    expect_all_to_fit(office, ["/people", "/account", "/desk"])
    office.type(css("[type=search]"), place)
    expect_to_fit(office)

    // Bo's first reading is set aside, and the next two disagree in every place.
    request_visit(editor, number, cemetery: cemetery, plot: plot, directions: prose)
    write_note(editor, number, CemeteryNote(longest(filler, 500)))
    field = bo.open_tab("/graves")
    expect_all_to_fit(field, ["/graves", "/graves/{number}"])
    field.type("Surname", "Щ".repeat(40))
    field.click("Save my reading")
    expect_to_fit(field)
    field.click("Save")
    request_visit(
      editor,
      number,
      cemetery: cemetery,
      plot: plot,
      directions: prose,
      destination: :different_grave,
    )
    for (reader, surname, year) in [(bo, "{stem}KOWIE", "1912"), (cy, "M".repeat(39), "2023")] {
      inscription = carving(NameLine(surname), died: YearLine(year), born: YearLine(year))
      reader.send(Server.visits.save_reading(errand(reader, number), inscription, prose))
    }

    expect_all_to_fit(field, ["/graves", "/graves/{number}"])
    expect_all_to_fit(family, ["/inquiries", "/inquiries/{number}"])
    expect_all_to_fit(office, ["/desk", "/desk/{number}"])

    // Another editor's note is quoted in the form, and the family's name in the dialog.
    office.type("Cemetery note", "Ring first.")
    write_note(editor, number, CemeteryNote(longest(filler, 400)))
    office.click("Save note")
    office.click(role(:radio, "Possible"))
    office.click("Send answer")
    expect_to_fit(office)
    editor.send(Server.desk.answer(as_seen(editor, number), :possible, prose))
    expect_all_to_fit(office, ["/desk?pile=closed", "/desk/{number}"])
    expect_all_to_fit(family, ["/inquiries", "/inquiries/{number}"])
  })
}
