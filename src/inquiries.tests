import test_tabs { BrowserTab, css, role }
import server/scenarios { TestClient, anonymous, kill, start, wait }
import ../share/lettering { Surname, Year }
import ../share/request { Leeway }
import ./helpers { asking_for, joined, play }

test "a family asks about a grave, and is told of a mistake first" with scenarios, test_tabs {
  play(() => {
    tab = joined("ann").open_tab("/")
    tab.click("Ask about a grave")
    tab.type("Surname", "Winiewska")
    tab.press_in("Surname", "home")
    for _ in 1..=2 { tab.press("arrowright") }
    tab.click("ś")
    tab.type("Year", "2028")
    tab.type("Cemetery and town", "Stary Cmentarz, Tarnów")
    tab.click("Send inquiry")
    expect tab.is_visible("That year hasn't come yet.") and tab.value("Surname") == "Wiśniewska"
    tab.type("Year", "1912")
    tab.click("Send inquiry")
    expect tab.texts(css("h1")) == ["Wiśniewska, died 1912"]
    expect tab.texts(css("[aria-current=step] h2")) == ["An editor looks up the grave"]
    tab.click("My inquiries")
    expect tab.texts(css(".tiles h2")) == ["Wiśniewska, died 1912"]
    expect tab.texts(css(".tiles .status")) == ["Received"]
  })
}

test "an apostrophe alone isn't a surname, even the Ukrainian one" with scenarios {
  play(() => {
    expect joined("ann").send(Server.inquiries.ask(asking_for("\u{2bc}", 1912))) fails e
      and e.message == "A surname needs at least one letter."
  })
}

test "a family's list has only their own inquiries, newest first" with scenarios {
  play(() => {
    (ann, bo) = (joined("ann"), joined("bo"))
    for family in [copy ann, bo, copy ann] {
      _ = family.send(Server.inquiries.ask(asking_for("Nowak", 1912)))
    }

    expect ann.send(Server.inquiries.mine()).map(it => it.number) == [3, 1]
    expect anonymous().send(Server.inquiries.mine()) fails e and e.kind is :signed_out
  })
}

test "an inquiry is saved once, even if it's sent again after a crash" with scenarios {
  play(() => {
    ann = joined("ann")
    same_call = ann.with_header("idempotency-key", "k1")
    _ = same_call.send(Server.inquiries.ask(asking_for("Nowak", 1912)))
    kill()
    start([])
    expect same_call.send(Server.inquiries.ask(asking_for("Nowak", 1912))) == 1
    expect ann.send(Server.inquiries.mine()).size == 1
  })
}

test "a family withdraws an inquiry, once they've said that they're sure"
    with scenarios, test_tabs {
  play(() => {
    ann = joined("ann")
    tab = ann.open_tab("/inquiries/{ann.send(Server.inquiries.ask(asking_for("Nowak", 1912)))}")
    tab.click("Withdraw inquiry")
    tab.click("Cancel")
    expect ann.send(Server.inquiries.one(1)).stage is :received
    tab.click("Withdraw inquiry")
    tab.click("Withdraw")
    expect ann.send(Server.inquiries.one(1)).stage is :withdrawn
    expect not tab.is_visible("Withdraw inquiry")
  })
}

test "a stranger can't open or withdraw an inquiry, or tell that it exists" with scenarios {
  play(() => {
    _ = joined("ann").send(Server.inquiries.ask(asking_for("Nowak", 1912)))
    bo = joined("bo")
    for number in [1, 2] {
      expect bo.send(Server.inquiries.one(number)) fails e and e.kind is :not_found
      expect bo.send(Server.inquiries.withdraw(number)) fails e and e.kind is :not_found
    }
  })
}

test "one account can ask 50 times in 24 hours, and withdrawing doesn't make room" with scenarios {
  play(() => {
    (ann, bo, asking) =
      (joined("ann"), joined("bo"), Server.inquiries.ask(asking_for("Nowak", 1912)))
    _ = ann.send(asking)
    wait(20h)
    for _ in 2..=50 { ann.send(Server.inquiries.withdraw(ann.send(asking))) }
    expect ann.send(asking) fails e and e.message.starts_with("You can send up to 50 inquiries")
    expect bo.send(asking) == 51
    wait(3h + 59m)
    expect ann.send(asking) fails e and e.kind is :invalid

    // Only the first has left the 24 hours.
    wait(1m)
    expect ann.send(asking) == 52
    expect ann.send(asking) fails e and e.kind is :invalid
    wait(24h)
    for _ in 1..=50 { _ = ann.send(asking) }
  })
}

// ## Other spellings, and a range of years

const nine_spellings: List<Text> = [
  "Nowack", "Novak", "Nowák", "Novack", "Noak", "Nowakowa", "Nowakówna", "Nowakowie", "Nowaków",
]

fn saved_spellings(family: TestClient, other_spellings: List<Text>) -> List<Text> {
  asking = Server.inquiries.ask(asking_for("Nowak", 1912, other_spellings: other_spellings))
  family.send(Server.inquiries.one(family.send(asking))).request.hope
    .spellings()
    .map(it => Text(it))
}

test "blanks and repeats are dropped before the other spellings are counted" with scenarios {
  play(() => {
    ann = joined("ann")
    expect saved_spellings(ann, ["NOWAK", "", "Nowack"]) == ["Nowak", "Nowack"]
    expect saved_spellings(ann, ["Żak-Łoś", "z\u{307}ak – łoś", "Zak-Łoś"])
      == ["Nowak", "Żak-Łoś", "Zak-Łoś"]
    expect saved_spellings(ann, nine_spellings + [" \u{a0}", " nowak ", "NOVAK"])[1..]
      == nine_spellings
  })
}

test "a tenth other spelling is refused, and so is one that isn't a surname" with scenarios {
  play(() => {
    ann = joined("ann")
    expect saved_spellings(ann, nine_spellings + ["Nowag"]) fails e
      and e.message == "Give up to 9 other spellings, counting any that you ticked."
    for wrong in [Text("Now?k"), "Nowak2", "-", "\u{2bc}", "ż".repeat(41)] {
      expect saved_spellings(ann, ["Nowack", copy wrong]) fails e
        and e.message.starts_with("“{wrong}” isn't a surname.")
    }

    expect ann.send(Server.inquiries.mine()).is_empty()
  })
}

test "a year is give or take 5 at most" with scenarios {
  play(() => {
    ann = joined("ann")
    widest = ann.new_call(Server.inquiries.ask(asking_for("Nowak", 1912, give_or_take: 5)))
    for wrong in [6, -1] {
      body = widest.body.utf8_lossy().replace("\"give_or_take\":5", "\"give_or_take\":{wrong}")
      reply = ann.post("/_calls/inquiries/ask", body)
      expect reply.status() == 400 and reply.contains("give or take 1 to 5")
    }

    expect ann.send(Server.inquiries.mine()).is_empty()
  })
}

fn range_of(year: Year, give_or_take: Leeway) -> List<Int> {
  intake.tidied(asking_for("Nowak", year, give_or_take: give_or_take)).hope
    .years()
    .map(it => Int(it))
}

test "a range has both of its ends, and only years of four digits" {
  expect range_of(1912, 0) == [1912]
  expect range_of(1910, 2) == [1908, 1909, 1910, 1911, 1912]
  expect range_of(1001, 2) == [1000, 1001, 1002, 1003]
}

fn form_for(family: TestClient, surname: Str) -> BrowserTab {
  tab = family.open_tab("/inquiries/new")
  tab.type("Surname", surname)
  tab.type("Year", "1912")
  tab.type("Cemetery and town", "Tarnów")
  tab
}

fn first_hope(family: TestClient) -> Hope { family.send(Server.inquiries.one(1)).request.hope }

test "a family ticks a form, types more spellings and gives a range" with scenarios, test_tabs {
  play(() => {
    ann = joined("ann")
    tab = form_for(ann, "Nowak")
    expect tab.texts(css("label:has([type=checkbox])")) == [
      "Nowakowa a wife or widow",
      "Nowakówna an unmarried daughter",
      "Nowakowie the family, or a married couple",
      "Nowaków “of the family”, as on a shared grave",
    ]
    tab.click(role(:checkbox, "Nowakowa"))
    tab.type("Other spellings", "NOWAK\n\nNowack, Novak\nNow")
    for key in ["ą", "ć"] { tab.click("{key} in Other spellings") }
    tab.type("How sure is it?", "Give or take 2")
    tab.click("Send inquiry")
    expect tab.texts(css("h1")) == ["Nowak, died 1912 ± 2"]
    expect first_hope(ann).spellings() == ["Nowak", "Nowakowa", "Nowack", "Novak", "Nowąć"]
  })
}

// The page can't put back a tick in a box that isn't there yet, and then it puts back nothing.
test "after a reload, typed spellings are back, or are quoted if a form was ticked"
    with scenarios, test_tabs {
  play(() => {
    tab = form_for(joined("ann"), "Nowak")
    tab.type("Other spellings", "Nowack")
    tab.reload()
    expect tab.value("Surname") == "Nowak" and tab.value("Other spellings") == "Nowack"
    tab.click(role(:checkbox, "Nowakowa"))
    tab.reload()
    for text in ["You had typed", "Nowak", "Nowack", "1912", "Tarnów"] {
      expect tab.has_text(css("#notices"), text)
    }
  })
}

test "a tick isn't sent once the surname has changed, and the year starts exact"
    with scenarios, test_tabs {
  last = each("Kowalski", "Nowak")
  play(() => {
    ann = joined("ann")
    tab = form_for(ann, "Nowak")
    tab.click(role(:checkbox, "Nowakowa"))
    tab.type("Surname", "Kowalski")
    expect tab.texts(css("fieldset b")) == ["Kowalska", "Kowalscy", "Kowalskich"]
    tab.type("Surname", last)
    tab.click("Send inquiry")
    expect first_hope(ann) == Hope { surname: Surname(last), event: :died, year: 1912 }
  })
}

test "a refusal says what's wrong, and leaves the form as it was" with scenarios, test_tabs {
  (typed, reason) = each(
    (nine_spellings.join("\n").replace("Nowakowa", "Nowag"), "Give up to 9 other spellings"),
    (Text("Nowack\nNow?k"), "“Now?k” isn't a surname."),
  )

  play(() => {
    ann = joined("ann")
    tab = form_for(ann, "Nowak")
    tab.click(role(:checkbox, "Nowakowa"))
    tab.type("Other spellings", typed)
    tab.type("How sure is it?", "Give or take 5")
    tab.click("Send inquiry")
    expect tab.has_text(css(".field-error"), reason)
      and ann.send(Server.inquiries.mine()).is_empty()
    expect tab.value("Other spellings") == typed and tab.is_checked(role(:checkbox, "Nowakowa"))

    tab.type("Other spellings", nine_spellings.join("\n"))
    tab.click("Send inquiry")
    expect first_hope(ann).spellings().size == 10 and first_hope(ann).give_or_take == 5
  })
}

// ## Alphabets

test "a spelling that mixes alphabets is refused at its own field" with scenarios, test_tabs {
  mixed = "Ковальск\u{69}й"  // with a Latin i
  (surname, other, beside) =
    each((mixed, "", "div:has(> label > input)"), ("Kowalski", mixed, "fieldset"))
  play(() => {
    ann = joined("ann")
    tab = form_for(ann, surname)
    tab.type("Other spellings", other)
    tab.click("Send inquiry")
    expect ann.send(Server.inquiries.mine()).is_empty()
    expect tab.texts(css("{beside} > .field-error")) == [
      "“{mixed}” mixes alphabets, with Latin and Cyrillic letters in one word. Type each word in one alphabet.",
    ]
    expect tab.value("Surname") == surname and tab.value("Other spellings") == other
  })
}

test "each spelling, and each word of one, may have its own alphabet" with scenarios {
  play(() => {
    ann = joined("ann")
    for asking in [
      asking_for("Kowalski", 1912, other_spellings: ["Ковальскій"]),
      asking_for("Nowak-Ковальская", 1912),
    ] {
      _ = ann.send(Server.inquiries.ask(asking))
    }

    expect ann.send(Server.inquiries.mine()).size == 2
  })
}

// ## Which reason is given

test "only the first reason is given, and the daily limit comes after the other spellings' own"
    with scenarios {
  is_at_limit = each(false, true)
  mixed: Surname = "Ковальск\u{69}й"  // with a Latin i
  before_limit: List<(TypedRequest, Text)> = [
    (asking_for(mixed, 2999, other_spellings: ["Now?k"]), "“Now?k” isn't a surname."),
    (asking_for("\u{2bc}", 2999, other_spellings: [mixed, "'"]), "“'” isn't a surname."),
    (asking_for(mixed, 2999, other_spellings: nine_spellings + ["-", "Nowag"]), "“-” isn't"),
    (asking_for(mixed, 2999, other_spellings: nine_spellings + ["Nowag", "-"]), "Give up to 9"),
  ]

  after_limit: List<(TypedRequest, Text)> = [
    (asking_for("\u{2bc}", 2999, other_spellings: [mixed]), "A surname needs at least one letter."),
    (asking_for(mixed, 2999), "“{mixed}” mixes alphabets"),
    (asking_for(mixed, 2999, other_spellings: ["Now\u{430}k"]), "“{mixed}” mixes alphabets"),
    (asking_for("Nowak", 2999, other_spellings: [mixed]), "“{mixed}” mixes alphabets"),
    (asking_for("Nowak", 2999), "That year hasn't come yet."),
  ]

  play(() => {
    ann = joined("ann")
    if is_at_limit {
      for _ in 1..=50 {
        _ = ann.send(Server.inquiries.ask(asking_for("Nowak", 1912)))
      }
    }

    for (asking, reason) in before_limit {
      expect ann.send(Server.inquiries.ask(asking)) fails e and e.message.starts_with(reason)
    }

    for (asking, reason) in after_limit {
      expect ann.send(Server.inquiries.ask(asking)) fails e
        and e.message.starts_with(if is_at_limit { "You can send up to 50" } else { reason })
    }
  })
}
