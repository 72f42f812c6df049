import calls { Edit }
import server/access_test { Customer }
import server/request_search
import server/scenarios { anonymous }
import server/two_worlds
import ../share/cemetery { CemeteryNote }
import ../share/finding { Finding }
import ../share/roles { Role }
import ../share/typed_request { TypedRequest }
import ./cemeteries
import ./desk
import ./helpers {
  answer, as_seen, asking_for, brief_with, carving, errand, grave_to_visit, invited, joined, play,
  read_stone, request_visit, signed_in, volunteer, write_note,
}
import ./inquiries
import ./people
import ./queue
import ./visits

// This fails if a user can see or change what's another's, or use what's only for staff. It finds
// each export by itself. If the app is meant to share something, list that here.
test "each route keeps users apart" with scenarios {
  set_time_limit(5m)
  access_test.run(play, set_up_users, [
    :shared("/_calls/account/join"),
    :shared("/_calls/reset/*"),
  ])
}

// Each of the next tests plays a scene twice, changing only a secret, and fails if any route then
// sends an outsider something different.

test "a volunteer can't tell what name or year is hoped for, or what was answered" with scenarios {
  set_time_limit(5m)
  other_request = each(
    asking_for("Sowa", 1912),
    asking_for("Nowak", 1912, event: :born),
    TypedRequest { ..asking_for("Nowak", 1913), message: "My grandfather" },
  )

  two_worlds.run(play, worlds => {
    (ann, bo, cy, editor) = (joined("ann"), volunteer("bo"), volunteer("cy"), signed_in("admin"))
    _ = worlds.secretly_either(
      owner: ann,
      outsiders: [copy bo, copy cy, joined("di"), anonymous()],
      () => ann.post_call(Server.inquiries.ask(asking_for("Nowak", 1912))),
      () => ann.post_call(Server.inquiries.ask(other_request)),
    )

    request_visit(editor, 1)
    read_stone(bo, 1, "NOWAK", died: "1912")
    _ = cy.send(Server.visits.one(1))
    is_match = editor.send(Server.queue.list(:desk)).entries[0].fit is some(:matches)
    answer(editor, 1, if is_match { :confirmed } else { :possible })
  })
}

test "a volunteer can't tell how many spellings or years were given" with scenarios {
  set_time_limit(5m)
  loose = asking_for("Schmidt", 1912, other_spellings: ["Kowalski"], give_or_take: 2)
  two_worlds.run(play, worlds => {
    (ann, bo, cy, editor) = (joined("ann"), volunteer("bo"), volunteer("cy"), signed_in("admin"))
    _ = worlds.secretly_either(
      owner: ann,
      outsiders: [copy bo, copy cy],
      () => ann.post_call(Server.inquiries.ask(loose)),
      () => ann.post_call(Server.inquiries.ask(asking_for("Nowak", 1850))),
    )

    request_visit(editor, 1, directions: "Grave 1909")
    read_stone(bo, 1, "KOWALSKI", died: "1914")
    _ = cy.send(Server.visits.one(1))
    is_match = editor.send(Server.queue.list(:desk)).entries[0].fit is some(:matches)
    answer(editor, 1, if is_match { :confirmed } else { :different })
  })
}

test "a volunteer can't tell what another has read until they've saved their own" with scenarios {
  set_time_limit(5m)
  is_second_visit = each(false, true)
  two_worlds.run(
    play,
    worlds => {
      (ann, bo, cy) = (joined("ann"), volunteer("bo"), volunteer("cy"))
      number = grave_to_visit(ann)
      if is_second_visit {
        read_stone(cy, number, "N????")
        request_visit(signed_in("admin"), number)
      }

      seen = errand(bo, number)
      _ = worlds.secretly_either(
        owner: bo,
        outsiders: [cy, ann],
        () => bo.post_call(
          Server.visits.save_reading(seen, carving("NOWAK", died: "1912"), "Moss")
        ),
        () => bo.post_call(Server.visits.save_reading(seen, carving("S?WA"), "")),
      )
    },
    except: ["POST /_calls/visits/save_reading"],  // Saving one is meant to reveal the others.
  )
}

test "a family can't tell who read their stone, even if they volunteer themselves" with scenarios {
  set_time_limit(5m)
  two_worlds.run(play, worlds => {
    (ann, editor) = (volunteer("ann"), signed_in("admin"))
    (bo, cy, di) = (volunteer("bo"), volunteer("cy"), volunteer("di"))
    number = grave_to_visit(ann)
    write_note(editor, number, "Ring first.")
    saving = Server.visits.save_reading(errand(bo, number), carving("NOWAK", died: "1912"), "Bo")

    // Cy joined between the other two, and disagrees, so the order of the letters could tell.
    _ = worlds.secretly_either(
      owner: editor,
      outsiders: [copy ann],
      () => bo.post_call(saving),
      () => di.post_call(saving),
    )

    read_stone(cy, number, "NOWIK")
    _ = ann.send(Server.inquiries.one(number))
    answer(editor, number, :possible)
  })
}

test "neither the family nor the next grave's reader can tell what was set aside" with scenarios {
  set_time_limit(5m)
  two_worlds.run(play, worlds => {
    (ann, bo, cy, editor) = (joined("ann"), volunteer("bo"), volunteer("cy"), signed_in("admin"))
    number = grave_to_visit(ann)
    write_note(editor, number, "Ring first.")
    seen = errand(bo, number)
    _ = worlds.secretly_either(
      owner: copy editor,
      outsiders: [copy ann, copy cy],
      () => bo.post_call(
        Server.visits.save_reading(seen, carving("ZIELIŃSKI", died: "1955"), "Moss")
      ),
      () => bo.post_call(Server.visits.save_reading(seen, carving("S?WA"), "")),
    )

    request_visit(editor, number, destination: :different_grave)
    read_stone(cy, number, "NOWAK", died: "1912")
    answer(editor, number, :confirmed)
    _ = ann.send(Server.inquiries.one(number))
  })
}

test "a former editor can't tell what's hoped for, read or answered" with scenarios {
  set_time_limit(5m)
  (role, was_asked_first) = (each(Role.volunteer, Role.family), each(true, false))
  two_worlds.run(play, worlds => {
    (ann, bo, admin) = (joined("ann"), volunteer("bo"), signed_in("admin"))
    (ewa, ewa_id) = invited("ewa", :editor)
    _ = ewa.send(Server.queue.list(:desk))
    if not was_asked_first { admin.send(Server.people.set_role(ewa_id, role)) }
    _ = worlds.secretly_either(
      owner: ann,
      outsiders: [copy ewa],
      () => ann.post_call(Server.inquiries.ask(asking_for("Nowak", 1912))),
      () => ann.post_call(Server.inquiries.ask(asking_for("Sowa", 1913))),
    )

    if was_asked_first { admin.send(Server.people.set_role(ewa_id, role)) }
    request_visit(admin, 1)
    is_first = ann.send(Server.inquiries.one(1)).request.hope.year == 1912
    read_stone(bo, 1, if is_first { "NOWAK" } else { "S?WA" }, died: "1912")
    _ = ewa.post_call(Server.visits.one(1))
    _ = ewa.post_call(Server.desk.one(1))
    answer(admin, 1, if is_first { :confirmed } else { :different })
  })
}

test "a volunteer can't tell whether an inquiry was answered or withdrawn" with scenarios {
  set_time_limit(5m)
  two_worlds.run(play, worlds => {
    (ann, bo, cy, editor) = (joined("ann"), volunteer("bo"), volunteer("cy"), signed_in("admin"))
    number = grave_to_visit(ann)
    read_stone(bo, number, "NOWAK", died: "1912")
    confirming = Server.desk.answer(as_seen(editor, number), :confirmed, "")
    saving = Server.visits.save_reading(errand(cy, number), carving("NOWAK"), "")
    _ = worlds.secretly_either(
      owner: ann,
      outsiders: [bo, copy cy],
      () => editor.post_call(confirming),
      () => ann.post_call(Server.inquiries.withdraw(number)),
    )

    _ = cy.post_call(saving)
  })
}

test "only editors, and volunteers who are wanted there, can tell what a cemetery's note says"
    with scenarios {
  set_time_limit(5m)
  two_worlds.run(play, worlds => {
    (ann, bo, cy, editor) = (joined("ann"), volunteer("bo"), volunteer("cy"), signed_in("admin"))
    number = grave_to_visit(cy)
    read_stone(bo, number, "NOWAK", died: "1912")
    cemetery = brief_with("").cemetery
    _ = worlds.secretly_either(
      owner: copy editor,
      outsiders: [ann, bo, copy cy, anonymous()],
      () => editor.post_call(Server.cemeteries.save_note(cemetery, Edit.of("", "Ring first."))),
      () => editor.post_call(Server.cemeteries.save_note(cemetery, Edit.of("", " "))),
    )

    _ = cy.post_call(Server.cemeteries.read_note(cemetery))
    answer(editor, number, :confirmed)
  })
}

test "only editors can tell what a member's email address is" with scenarios {
  set_time_limit(5m)
  two_worlds.run(play, worlds => {
    (admin, (bo, _), cy) = (signed_in("admin"), invited("bo"), volunteer("cy"))
    number = grave_to_visit(bo)
    write_note(admin, number, "Ring first.")
    _ = worlds.secretly_either(
      owner: copy admin,
      outsiders: [bo, copy cy, anonymous()],
      () => admin.post_call(Server.people.invite("Ann", "ann@example.com", :family)),
      () => admin.post_call(Server.people.invite("Ann", "amy@example.com", :family)),
    )

    read_stone(cy, number, "NOW??")
    answer(admin, number, :possible)
  })
}

test "no request breaks a rule" (seed: request_search.Seed) with scenarios {
  set_time_limit(5m)
  request_search.run(play, seed, set_up_users)
}

const not_for_volunteers = "/_calls/people/* /_calls/desk/* /_calls/queue/* /_calls/cemeteries/*"

// This is called for each of two users, on one server. If the test can't make an export work, it
// prints a line to add here, and a release waits for that.
fn set_up_users(name: Str) -> Customer {
  (user, signed_out, admin) = (joined(name), joined("old-{name}"), signed_in("admin"))
  expect signed_out.post("/_calls/sign_out", "").status() == 204
  ((clerk, _), (leaver, leaver_id)) =
    (invited("clerk-{name}", :editor), invited("left-{name}", :editor))
  reader = volunteer("volunteer-{name}")
  read_stone(reader, grave_to_visit(user), "NOW??")
  for finding in [Finding.possible, Finding.different, Finding.unreadable] {
    number = grave_to_visit(user)
    read_stone(reader, number, "SOW??")
    answer(admin, number, finding)
  }

  write_note(admin, 1, CemeteryNote("Ring {name} first."))
  admin.send(Server.people.set_role(invited("moved-{name}", :editor).1, :volunteer))
  Customer {
    people: [user],
    staff: [copy admin, clerk, copy reader],  // They may see every user's data.
    staff_only: [
      "/_calls/people/*", "/_calls/desk/*", "/_calls/queue/*", "/_calls/visits/*",
      "/_calls/cemeteries/*",
    ],
    refused: [(signed_out, "/_calls/account/me"), (reader, not_for_volunteers)],
    leavers: [(leaver, admin.new_call(Server.people.set_disabled(leaver_id, true)))],
  }
}
