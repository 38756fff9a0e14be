import tasks
import test_tabs { css }
import server/scenarios { TestClient, anonymous, checkpoint, start }
import ./account { joined, mailed_code, signed_in }
import ./invitations { newest_invitation }
import ./main { play }
import ./people
import ./reset
import ./roles { Role }
import ./sample_study { Study }
import ./volunteering

// Returns someone whom the admin has invited, and their account's id.
pub fn invited(name: Str, role: Role = :volunteer) -> (TestClient, Text) {
  (admin, since) = (signed_in("admin"), checkpoint())
  admin.send(Server.people.invite(name, "{name}@example.com", role))
  anonymous().send(Server.reset.set_password(mailed_code(name, since), "a-password"))
  (signed_in(name), id_of(admin, name))
}

pub fn id_of(staff: TestClient, name: Str) -> Text {
  everyone = staff.send(Server.people.list())
  copy (everyone.first_where(it => it.email == "{name}@example.com") else panic("not listed")).id
}

test "an admin invites someone as a researcher, demotes them, and disables them"
    with scenarios, test_tabs {
  play(() => {
    (office, since) = (signed_in("admin").open_tab("/account"), checkpoint())
    office.click("People")
    office.click("Invite someone")
    office.type("Their name", "ann")
    office.type("Their email", "ann@example.com")
    office.type("Their role", "researcher")
    office.click("Invite")
    anonymous().send(Server.reset.set_password(mailed_code("ann", since), "a-password"))

    ann = signed_in("ann")
    expect ann.send(Server.people.list()).size == 2
    office.click("Manage ann@example.com")
    office.click("Make volunteer")
    expect ann.send(Server.people.list()) fails e and e.kind is :forbidden
    office.click("Disable")
    expect ann.send(Server.people.list()) fails e and e.kind is :signed_out
  })
}

test "a researcher can't give a role, or change their equals or an admin" with scenarios {
  play(() => {
    ((ann, _), _) = (invited("ann", :researcher), invited("bo", :researcher))
    inviting = Server.people.invite("cy", "cy@example.com", :researcher)
    expect ann.send(inviting) fails e and e.kind is :forbidden
    for person in ann.send(Server.people.list()) {
      expect ann.send(Server.people.set_disabled(person.id, true)) fails e and e.kind is :forbidden
    }
  })
}

test "withdrawing an invitee ends their link, and can't remove someone who has joined"
    with scenarios {
  play(() => {
    (admin, since) = (signed_in("admin"), checkpoint())
    admin.send(Server.people.invite("ann", "ann@example.com", :researcher))
    code = mailed_code("ann", since)
    admin.send(Server.people.withdraw(id_of(admin, "ann")))
    expect anonymous().send(Server.reset.set_password(code, "a-password")) fails e
      and e.message.contains("has expired")

    (_, bo_id) = invited("bo")
    expect admin.post_call(Server.people.withdraw(bo_id)).status() == 409
    expect admin.send(Server.people.list()).map(person => person.name) == ["Admin", "bo"]
  })
}

test "an admin can disable another, even the first, but not themselves" with scenarios {
  play(() => {
    ((ann, ann_id), first) = (invited("ann", :admin), signed_in("admin"))
    ann.send(Server.people.set_disabled(id_of(ann, "admin"), true))
    expect first.send(Server.people.list()) fails e and e.kind is :signed_out
    expect ann.send(Server.people.set_disabled(ann_id, true)) fails e and e.kind is :forbidden
  })
}

test "a disabled volunteer's interviews are canceled, and they can't be invited"
    with scenarios, test_tabs {
  play(() => {
    study = Study()
    _ = study.agree_ann_and_cy()
    study.admin.send(Server.people.set_disabled(study.id("Cy"), true))
    expect newest_invitation(study.ann).stage is :canceled
    expect study.invite("Bo", "Cy") fails e and e.message.contains("isn't open to invitations")

    tab = study.admin.open_tab("/people")
    expect tab.texts(css("td strong")) == ["Admin", "Ann", "Bo", "Cy", "Di"]
    expect tab.texts(css(".status"))
      == ["Not taking part", "Taking part", "Taking part", "Disabled", "Taking part"]
    expect tab.texts(css("tbody tr > :nth-child(5)")) == ["0", "4", "4", "4", "3"]
  })
}

test "a volunteer can't be made a researcher, and so see their partner's answers" with scenarios {
  play(() => {
    study = Study()
    _ = study.agree_ann_and_cy()
    study.ann.send(Server.volunteering.leave())
    expect study.admin.send(Server.people.set_role(study.id("Ann"), :researcher)) fails e
      and e.message.contains("their partner's answers")
    expect study.admin.send(Server.people.set_role(study.id("Bo"), :admin)) fails e
      and e.message.contains("leave the study")
    expect study.admin.send(Server.people.invite("Cy", "Cy@example.com", :researcher)) fails _
  })
}

test "someone who enrolls just as they're promoted gets one or the other" with scenarios {
  play(() => {
    (admin, ann) = (signed_in("admin"), joined("ann"))
    promoting = Server.people.set_role(id_of(admin, "ann"), :researcher)
    replies = simulate(only: [], () => tasks.map_index(2, i => {
      if i == 0 {
        admin.post_call(promoting)
      } else {
        ann.post_call(Server.volunteering.enroll(true))
      }
    }))

    me = ann.send(Server.account.me())
    expect me.is_enrolled == (me.role is :volunteer)
    expect replies.map(reply => reply.end is :status(200)) == [not me.is_enrolled, me.is_enrolled]
  })
}

test "ADMIN_EMAIL doesn't make a volunteer an admin" with scenarios {
  play(() => {
    ann = volunteering.enrolled("ann")
    start(["ADMIN_EMAIL=ann@example.com"])
    expect ann.send(Server.account.me()).role is :volunteer
  })
}
