import tasks
import test_tabs { BrowserTab, css }
import extra/data_table { Query }
import server/scenarios { anonymous, becomes_true, checkpoint, start }
import ./account
import ./expressions
import ./helpers/accounts { enrolled, id_of, invited, joined, mailed_code, signed_in }
import ./helpers/samples { meanings }
import ./helpers/screens { tells_what_stays }
import ./helpers/study { Study }
import ./helpers/volunteers { accept_newest, fill_in, newest_invitation }
import ./interviews
import ./main { play }
import ./pairs
import ./people
import ./reset
import ./volunteering
import ./answers

test "an admin invites someone as a researcher, demotes them, and disables them"
    with scenarios, test_tabs {
  play(() => {
    (office, since) = (signed_in("admin").open_tab("/account"), checkpoint())
    office.click("People")
    office.click("Invite someone")
    office.type("Their name", "ann")
    office.type("Their email", "ann@example.com")
    office.type("Their role", "researcher")
    office.click("Invite")
    anonymous().send(Server.reset.set_password(mailed_code("ann", since), "a-password"))

    ann = signed_in("ann")
    expect ann.send(Server.people.list()).size == 2
    office.click("Manage ann@example.com")
    office.click("Make volunteer")
    expect ann.send(Server.people.list()) fails e and e.kind is :forbidden
    office.click("Disable")
    expect ann.send(Server.people.list()) fails e and e.kind is :signed_out
  })
}

test "a researcher can't give a role, or change their equals or an admin" with scenarios {
  play(() => {
    ((ann, _), _) = (invited("ann", :researcher), invited("bo", :researcher))
    inviting = Server.people.invite("cy", "cy@example.com", :researcher)
    expect ann.send(inviting) fails e and e.kind is :forbidden
    for person in ann.send(Server.people.list()) {
      expect ann.send(Server.people.set_disabled(person.id, true)) fails e and e.kind is :forbidden
    }
  })
}

test "withdrawing an invitee ends their link, and can't remove someone who has joined"
    with scenarios {
  play(() => {
    (admin, since) = (signed_in("admin"), checkpoint())
    admin.send(Server.people.invite("ann", "ann@example.com", :researcher))
    code = mailed_code("ann", since)
    admin.send(Server.people.withdraw(id_of(admin, "ann")))
    expect anonymous().send(Server.reset.set_password(code, "a-password")) fails e
      and e.message.contains("has expired")

    (_, bo_id) = invited("bo")
    expect admin.post_call(Server.people.withdraw(bo_id)).status() == 409
    expect admin.send(Server.people.list()).map(person => person.name) == ["Admin", "bo"]
  })
}

test "an admin can disable another, even the first, but not themselves" with scenarios {
  play(() => {
    ((ann, ann_id), first) = (invited("ann", :admin), signed_in("admin"))
    ann.send(Server.people.set_disabled(id_of(ann, "admin"), true))
    expect first.send(Server.people.list()) fails e and e.kind is :signed_out
    expect ann.send(Server.people.set_disabled(ann_id, true)) fails e and e.kind is :forbidden
  })
}

test "a disabled volunteer's interviews are canceled, and they can't be invited"
    with scenarios, test_tabs {
  play(() => {
    study = Study()
    _ = study.agree("Ann", "Cy")
    study.admin.send(Server.people.set_disabled(study.id("Cy"), true))
    expect newest_invitation(study.ann).stage is :canceled
    expect study.invite("Bo", "Cy") fails e and e.message.contains("isn't open to invitations")

    tab = study.admin.open_tab("/people")
    expect tab.texts(css("td strong")) == ["Admin", "Ann", "Bo", "Cy", "Di"]
    expect tab.texts(css(".status"))
      == ["Not taking part", "Taking part", "Taking part", "Disabled", "Taking part"]
    expect tab.texts(css("tbody tr > :nth-child(5)")) == ["0", "4", "4", "4", "3"]
  })
}

test "a volunteer who is enabled again has their answers, and is on a break until they end it"
    with scenarios {
  play(() => {
    study = Study.of_six()
    _ = study.invite("Ann", "Bo")
    for is_disabled in [true, false] {
      study.admin.send(Server.people.set_disabled(study.id("Bo"), is_disabled))
    }

    bo = signed_in("Bo")
    expect bo.send(Server.answers.questions()).map(it => it.answer) == meanings([2, 2, 2, 2])
    me = bo.send(Server.account.me())
    expect me.is_on_break and not me.are_answers_held
    expect newest_invitation(bo).stage is :canceled and ranked_pairs_with(study, "Bo") == 0

    bo.send(Server.volunteering.set_on_break(false))
    expect ranked_pairs_with(study, "Bo") == 5
    _ = study.invite("Ann", "Bo")
  })
}

fn ranked_pairs_with(study: Study, name: Str) -> Int {
  rows = study.admin.send(Server.pairs.ranking(Query {})).page.rows
  rows.count(pair => pair.first.name == name or pair.second.name == name)
}

test "a volunteer can't be made a researcher, and so see their partner's answers" with scenarios {
  play(() => {
    study = Study()
    _ = study.agree("Ann", "Cy")
    study.ann.send(Server.volunteering.leave())
    expect study.admin.send(Server.people.set_role(study.id("Ann"), :researcher)) fails e
      and e.message.contains("their partner's answers")
    expect study.admin.send(Server.people.set_role(study.id("Bo"), :admin)) fails e
      and e.message.contains("leave the study")
    expect study.admin.send(Server.people.invite("Cy", "Cy@example.com", :researcher)) fails _
  })
}

test "someone who enrolls just as they're promoted gets one or the other" with scenarios {
  play(() => {
    (admin, ann) = (signed_in("admin"), joined("ann"))
    promoting = Server.people.set_role(id_of(admin, "ann"), :researcher)
    replies = simulate(only: [], () => tasks.map_index(2, i => {
      if i == 0 {
        admin.post_call(promoting)
      } else {
        ann.post_call(Server.volunteering.enroll(true))
      }
    }))

    me = ann.send(Server.account.me())
    expect me.is_enrolled == (me.role is :volunteer)
    expect replies.map(reply => reply.end is :status(200)) == [not me.is_enrolled, me.is_enrolled]
  })
}

test "ADMIN_EMAIL doesn't make a volunteer an admin" with scenarios {
  play(() => {
    ann = enrolled("ann")
    start(["ADMIN_EMAIL=ann@example.com"])
    expect ann.send(Server.account.me()).role is :volunteer
  })
}

// ## Taking a volunteer out

test "an admin takes a disabled volunteer out of the study, which erases what leaving does"
    with scenarios, test_tabs {
  play(() => {
    study = Study.of_three_words()
    (id, bo_id) = (study.agree("Ann", "Bo"), study.id("Bo"))
    study.admin.send(study.ticking(id, "salty"))
    study.admin.send(Server.interviews.finish(id))

    office = study.admin.open_tab("/people")
    office.click("Manage Bo@example.com")
    expect not office.is_visible("Take out of the study")
    office.click("Disable")
    office.click("Take out of the study")
    expect office.texts(css("dialog")).any(text => tells_what_stays(text))
    office.click("Cancel")
    expect study.admin.send(Server.expressions.list()).map(it => it.answered) == [3, 3, 3]
    office.click("Take out of the study")
    office.click("Erase and take out")
    expect office.is_visible("Enable") and not office.is_visible("Take out of the study")
    expect anonymous().send(Server.account.sign_in("Bo@example.com", "a-password")) fails _

    expect study.admin.send(Server.expressions.list()).map(it => it.answered) == [2, 2, 2]
    rows = study.download("answers.csv")
    expect rows.size == 1 + 6 and not rows.any(row => row.contains(bo_id))
    expect newest_invitation(study.ann).list.map(it => (it.phrase, it.is_covered))
      == [("salty", true), ("dead", false)]
    expect study.admin.open_tab("/interviews/{id}").texts(css(".voice span"))
      == ["bitter", "(erased)", "hilarious", "(erased)"]

    office.click("Enable")
    bo = signed_in("Bo").open_tab("/")
    expect bo.address() == "/take-part"
    bo.click("I'm 18 or older")
    bo.click("Take part")
    expect bo.is_visible("0 of 3 answered")
  })
}

test "only an admin takes a volunteer out, and only one who is disabled" with scenarios, test_tabs {
  play(() => {
    (study, (rae, _)) = (Study.of_three_words(), invited("rae", :researcher))
    taking_out = Server.people.take_out(study.id("Bo"))
    expect study.admin.send(taking_out) fails e and e.message.contains("account is disabled")
    rae.send(Server.people.set_disabled(study.id("Bo"), true))
    for outsider in [rae, study.ann] {
      expect outsider.send(taking_out) fails e and e.kind is :forbidden
    }

    tab = rae.open_tab("/people")
    tab.click("Manage Bo@example.com")
    expect tab.is_visible("Enable") and not tab.is_visible("Take out of the study")

    study.admin.send(taking_out)
    expect study.admin.send(taking_out) fails e and e.message.contains("isn't taking part")
  })
}

test "a volunteer who is taken out just as they're enabled keeps all of their answers or none"
    with scenarios {
  play(() => {
    study = Study.of_three_words()
    _ = study.agree("Ann", "Bo")
    (id, (rae, _)) = (study.id("Bo"), invited("rae", :researcher))
    rae.send(Server.people.set_disabled(id, true))
    replies = simulate(only: [], () => tasks.map_index(2, i => {
      if i == 0 {
        study.admin.post_call(Server.people.take_out(id))
      } else {
        rae.post_call(Server.people.set_disabled(id, false))
      }
    }))

    is_out = replies[0].end is :status(200)
    expect is_out or replies[0].contains("account is disabled")
    expect signed_in("Bo").send(Server.account.me()).is_enrolled == not is_out
    expect rae.send(Server.expressions.list()).all(it => it.answered == if is_out { 2 } else { 3 })
  })
}

// ## Namesakes

// Returns the addresses that are on the screen, in order.
fn addresses(tab: BrowserTab) -> List<Text> {
  shown = tab.texts(css(".address"))
  expect tab.screen().contains("@example.com") == not shown.is_empty()
  shown
}

test "researchers see the addresses of namesakes, who never get each other's"
    with scenarios, test_tabs {
  play(() => {
    study = Study.of_three_words()
    (sam1, sam2) = (enrolled("sam1", "Sam"), enrolled("sam2", "sam"))
    fill_in(sam1, meanings([1, 1, 1]))
    fill_in(sam2, meanings([2, 2, 2]))
    (one, two) = ("sam1@example.com", "sam2@example.com")
    (tab1, tab2) = (sam1.open_tab("/my-interviews"), sam2.open_tab("/my-interviews"))

    office = study.admin.open_tab("/pairs")
    rows = office.texts(css("tbody tr"))
    sams = rows.find_where(row => row.contains(one) and row.contains(two)) else panic("no such row")
    expect office.texts(css(".score"))[sams] == "3"
    expect rows.count(row => row.contains("Ann & Bo") and not row.contains("@")) == 1

    office.click(css("tbody tr:nth-child({sams + 1}) a"))
    expect addresses(office)[..2].sorted() == [one, two]
    office.click("Hide meanings")
    expect addresses(office).is_empty()
    office.click("Hide meanings")

    _ = study.invite("sam1", "sam2")
    accept_newest(sam1)
    accept_newest(sam2)
    office.click("Interviews")
    expect addresses(office) == [one, two]
    office.click(css("tbody a"))

    // They're in the heading, beside each of three meanings, and beside the replies.
    expect addresses(office) == [one, two, one, two, one, two, one, two, one, two]
    office.click("Hide meanings")
    expect addresses(office).is_empty() and not office.title().contains("@")

    for tab in [tab1, tab2] { tab.reload() }
    expect tab1.is_visible("You & sam") and not tab1.received_text().contains(two)
    expect tab2.is_visible("You & Sam") and not tab2.received_text().contains(one)
    for file in ["answers.csv", "interviews.csv"] {
      expect not study.download(file).any(row => row.contains("@"))
    }
  })
}

test "names that differ only in an apostrophe's curl or a direction mark are namesakes"
    with scenarios, test_tabs {
  play(() => {
    study = Study.of_three_words()
    for (account, name) in [("darcy1", "D'Arcy"), ("darcy2", "D’Arcy"), ("ann2", "Ann\u{200e}")] {
      fill_in(enrolled(account, name), meanings([2, 2, 2]))
    }

    tab = study.admin.open_tab("/pairs")
    expect Set.of(addresses(tab))
      == Set.of(["Ann", "ann2", "darcy1", "darcy2"].map(it => Text("{it}@example.com")))
    tab.type(css("input[type=search]"), each("d'arcy", "d’arcy"))
    expect becomes_true(5s, () => not tab.screen().contains("ann2"))
    expect tab.screen().contains("D'Arcy") and tab.screen().contains("D’Arcy")
  })
}

type OtherAccount = not_enrolled | invitee | researcher | disabled

test "a name that any other account has, however it's typed, gets its address on every screen"
    with scenarios, test_tabs {
  set_time_limit(3m)
  play(() => {
    study = Study.of_three_words()
    fill_in(enrolled("jo1", "Jo Núñez"), meanings([2, 2, 2]))
    id = study.invite("Ann", "jo1")
    (name, is_same) =
      each(("JO NÚÑEZ", true), (" jo \u{a0}Nu\u{301}ñez\u{200b}", true), ("Jo Núñez Jr", false))
    match each(OtherAccount.all) {
      :not_enrolled => _ = joined("jo2", name)
      :invitee => study.admin.send(Server.people.invite(name, "jo2@example.com", :volunteer))
      :researcher => _ = invited("jo2", :researcher, name)
      :disabled =>
        study.admin.send(Server.people.set_disabled(invited("jo2", goes_by: name).1, true))
    }

    tab = study.admin.open_tab("/account")
    for screen in [
      "/pairs",
      "/pairs/{study.id("Ann")}/{study.id("jo1")}",
      "/interviews",
      "/interviews/{id}",
    ] {
      tab.visit(screen)
      shown = addresses(tab)
      expect shown.is_empty() == not is_same and shown.all(it => it == "jo1@example.com")
    }
  })
}
