import test_tabs { css, role }
import server/scenarios { anonymous, checkpoint }
import ./helpers { id_of, invited, mailed_code, play, signed_in }
import ./people
import ./reset

test "an admin invites an editor, demotes them, and disables them" with scenarios, test_tabs {
  play(() => {
    (office, since) = (signed_in("admin").open_tab("/"), checkpoint())
    office.click("People")
    office.type("Their name", "ann")
    office.type("Their email", "ann@example.com")
    office.type("Their role", "Editor")
    office.click("Invite")
    anonymous().send(Server.reset.set_password(mailed_code("ann", since), "a-password"))

    ann = signed_in("ann")
    expect ann.send(Server.people.list()).size == 2
    office.click("Change ann@example.com")
    office.click(role(:menuitemradio, "Volunteer"))
    expect ann.send(Server.people.list()) fails e and e.kind is :forbidden
    office.click("Change ann@example.com")
    office.click("Disable account")
    expect office.texts(css("tbody tr"))
      == ["Admin admin@example.com Admin", "ann Disabled ann@example.com Volunteer Change"]
    expect ann.send(Server.people.list()) fails e and e.kind is :signed_out
  })
}

test "an editor can't appoint an editor, or change their equals or an admin" with scenarios {
  play(() => {
    ((ann, _), _) = (invited("ann", :editor), invited("bo", :editor))
    inviting = Server.people.invite("cy", "cy@example.com", :editor)
    expect ann.send(inviting) fails e and e.kind is :forbidden
    for person in ann.send(Server.people.list()) {
      expect ann.send(Server.people.set_disabled(person.id, true)) fails e and e.kind is :forbidden
      expect ann.send(Server.people.set_role(person.id, :family)) fails e and e.kind is :forbidden
    }
  })
}

test "an admin can disable another, even the first, but not themselves" with scenarios {
  play(() => {
    ((ann, ann_id), first) = (invited("ann", :admin), signed_in("admin"))
    ann.send(Server.people.set_disabled(id_of(ann, "admin"), true))
    expect first.send(Server.people.list()) fails e and e.kind is :signed_out
    expect ann.send(Server.people.set_disabled(ann_id, true)) fails e and e.kind is :forbidden
  })
}

test "an editor makes someone a volunteer, which nobody can do for themselves" with scenarios {
  play(() => {
    ((ewa, _), (ann, ann_id)) = (invited("ewa", :editor), invited("ann"))
    expect ann.send(Server.people.set_role(ann_id, :volunteer)) fails e and e.kind is :forbidden
    expect ewa.send(Server.people.set_role(ann_id, :editor)) fails e and e.kind is :forbidden
    ewa.send(Server.people.set_role(ann_id, :volunteer))
    expect ann.send(Server.account.me()).role is :volunteer
  })
}

test "withdrawing an invitation ends its link, but can't remove someone who has accepted"
    with scenarios {
  play(() => {
    ((_, ann_id), admin, since) = (invited("ann"), signed_in("admin"), checkpoint())
    admin.send(Server.people.invite("bo", "bo@example.com", :volunteer))
    code = mailed_code("bo", since)
    admin.send(Server.people.withdraw(id_of(admin, "bo")))
    expect anonymous().send(Server.reset.set_password(code, "a-password")) fails _
    expect admin.send(Server.people.withdraw(ann_id)) fails e and e.code == "in_use"
    expect admin.send(Server.people.list()).map(it => it.name) == ["Admin", "ann"]
  })
}
