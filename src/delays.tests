import calls { Seen }
import tasks
import server/scenarios { kill, start }
import ../share/plan { Stage }
import ./helpers/accounts { enrolled, invited }
import ./helpers/inboxes { it_is_rearranged, mail_from, told }
import ./helpers/morning { Morning, wait_until }
import ./helpers/samples { anyone, booked, friday, in_room_four, meanings, move_text, round_at }
import ./helpers/volunteers { accept_newest, decline_newest, fill_in, list_of, newest_invitation }
import ./main { play }
import ./planning { Settings }
import ./rounds

with scenarios

// Each move, as in "Ann & Bo 10:00 10:15", with any refusal after it.
fn Morning.listed(self, id: Text, delay: Delay) -> List<Text> {
  @study.admin.send(Server.delays.list_moves(id, delay)).map(it => {
    text = move_text("{it.summary.first.name} & {it.summary.second.name}", it.move)
    if it.refusal is some(reason) { "{text} {reason}" } else { text }
  })
}

fn Morning.push_back(self, id: Text, delay: Delay) { @study.admin.send(@confirmation(id, delay)) }

const changed = "The moves have changed since they were listed."
const four_are_told = told(["Ann", "Bo", "Cy", "Di"], it_is_rearranged)

test "listing the moves saves nothing and mails nobody, and a gap absorbs the delay" {
  play(() => {
    morning = Morning()
    (late, before) = (morning.ann_bo, morning.study.interviews())
    mail = mail_from(() => {
      expect morning.listed(late, 15) == ["Ann & Bo 10:00 10:15", "Cy & Di 10:45 11:00"]
      expect morning.listed(late, 30) == ["Ann & Bo 10:00 10:30", "Cy & Di 10:45 11:15"]
      expect morning.listed(late, 31)
        == ["Ann & Bo 10:00 10:31", "Cy & Di 10:45 11:16", "Ed & Fay 12:00 12:01"]
      expect morning.listed(late, 240)
        == ["Ann & Bo 10:00 14:00", "Cy & Di 10:45 14:45", "Ed & Fay 12:00 15:30"]
    })

    expect mail.is_empty() and morning.study.interviews() == before
  })
}

test "an interview that's over or off isn't moved, and can't be delayed" {
  play(() => {
    morning = Morning()
    match each("withdrawn", "canceled", "finished") {
      "withdrawn" => decline_newest(morning.study.di)
      "canceled" => morning.study.cancel(morning.cy_di, :agreed)
      else => morning.study.admin.send(Server.interviews.finish(morning.cy_di))
    }

    expect morning.listed(morning.ann_bo, 60) == ["Ann & Bo 10:00 11:00"]
    expect morning.listed(morning.ann_bo, 90) == ["Ann & Bo 10:00 11:30", "Ed & Fay 12:00 12:15"]
    expect morning.listed(morning.cy_di, 15) fails e and e.kind is :invalid
  })
}

test "an interview with no time, or outside the round, isn't moved and can't be delayed" {
  play(() => {
    morning = Morning()
    morning.study.rearrange(morning.cy_di, in_room_four)
    by_hand = morning.study.invite("Cy", "Bo", booked("12:15"))
    _ = morning.study.admin.send(morning.study.prepared(anyone, :new(round_at(["10:45"]))))
    expect morning.listed(morning.ed_fay, 15) == ["Ed & Fay 12:00 12:15"]
    expect morning.listed(morning.ann_bo, 90) == ["Ann & Bo 10:00 11:30", "Ed & Fay 12:00 12:15"]
    expect morning.listed(morning.cy_di, 15) fails e and e.message.contains("has no time")
    expect morning.listed(by_hand, 15) fails e and e.message.contains("isn't in a round")
    expect morning.listed("unknown", 15) fails e and e.kind is :not_found
  })
}

test "a tie goes by the slots, and not by which was invited first" {
  play(() => {
    morning = Morning()
    decline_newest(morning.study.bo)
    fill_in(enrolled("Gus"), meanings([2]))
    _ = morning.study.admin.send(morning.study.prepared(Settings {}, :saved(morning.round_id)))
    ann_gus = morning.study.interviews()[3].id
    morning.study.rearrange(morning.cy_di, booked("10:00", 45, "Room 5"))
    expect morning.listed(ann_gus, 5) == ["Ann & Gus 10:00 10:05", "Cy & Di 10:00 10:50"]
    expect morning.listed(morning.cy_di, 5) == ["Cy & Di 10:00 10:05"]
  })
}

test "confirming changes just two starts and mails those four once, and outlasts a restart" {
  play(() => {
    morning = Morning()
    (study, list) = (copy morning.study, list_of(morning.study.cy))
    var expected = study.admin.send(Server.rounds.one(morning.round_id))
    expected.slots[0].interviews[0].plan = booked("10:15", 45)
    expected.slots[1].interviews[0].plan = booked("11:00", 45)
    expect mail_from(() => morning.push_back(morning.ann_bo, 15)) == four_are_told
    for _ in 0..2 {
      expect study.admin.send(Server.rounds.one(morning.round_id)) == expected
      expect newest_invitation(study.ann).me.has_accepted
      expect list.size == 4 and list_of(study.cy) == list and list_of(study.di) == list
      kill()
      start([])
    }

    expect expected.slots.map(slot => (slot.start, slot.is_filled))
      == ["10:00", "10:45", "12:00"].map(clock => (friday(clock), true))
    expect mail_from(() => morning.push_back(morning.ann_bo, 1)) == four_are_told
  })
}

test "a delay is from 1 to 240 whole minutes" {
  play(() => {
    morning = Morning()
    moves = morning.study.admin.send(Server.delays.list_moves(morning.ann_bo, 240))
      .map(it => "\{\"id\":\"{it.move.id}\",\"from\":\"{it.move.from}\",\"to\":\"{it.move.to}\"}")
      .join(",")
    for delay in ["0", "241", "1.5", "-15", "240"] {
      arguments = "\"id\":\"{morning.ann_bo}\",\"delay\":{delay}"
      listing = morning.study.admin.post("/_calls/delays/list_moves", "\{{arguments}}")
      making =
        morning.study.admin.post("/_calls/delays/push_back", "\{{arguments},\"seen\":[{moves}]}")
      expected = if delay == "240" { (200, 200) } else { (400, 400) }
      expect (listing.status(), making.status()) == expected
    }

    expect morning.starts() == ["14:00", "14:45", "15:30"]
  })
}

test "earlier interviews stay, and a second delay adds to the first" {
  play(() => {
    morning = Morning()
    morning.push_back(morning.cy_di, 40)
    expect morning.starts() == ["10:00", "11:25", "12:10"]
    morning.push_back(morning.cy_di, 5)
    expect morning.starts() == ["10:00", "11:30", "12:15"]
  })
}

test "a rearranged interview follows by its present start, and keeps its length and place" {
  play(() => {
    morning = Morning()
    (plan, expected) = each(
      (booked("12:45", 30, "Room 5"), booked("13:00", 30, "Room 5")),
      (in_room_four, in_room_four),
    )
    morning.study.rearrange(morning.cy_di, plan)
    morning.push_back(morning.ann_bo, 90)
    expect morning.study.interviews().map(it => it.plan)
      == [booked("11:30", 45), expected, booked("12:15", 45)]
  })
}

test "an old start may have passed, and a new one may not" {
  play(() => {
    morning = Morning()
    in_time = morning.confirmation(morning.ann_bo, 15)
    wait_until("10:20")
    expect morning.listed(morning.ann_bo, 15)
      == ["Ann & Bo 10:00 10:15 The new start has already passed.", "Cy & Di 10:45 11:00"]
    expect morning.study.refused(in_time) == ["The new start has already passed."]
    expect accept_newest(morning.study.bo) fails e and e.message.contains("has passed")

    morning.push_back(morning.ann_bo, 30)
    expect morning.starts() == ["10:30", "11:15", "12:00"]
    accept_newest(morning.study.bo)
    expect list_of(morning.study.bo).size == 4
  })
}

test "nothing moves if any move would double-book someone outside the round" {
  play(() => {
    morning = Morning()
    call = morning.confirmation(morning.ann_bo, 15)
    busy = each("Cy", "Di")
    _ = morning.study.invite("Bo", busy, booked("11:44", 15, "The hall"))
    reason = "That would overlap {busy}'s interview with Bo (The hall)."
    expect morning.study.refused(call) == [reason]
    expect morning.listed(morning.ann_bo, 15)
      == ["Ann & Bo 10:00 10:15", "Cy & Di 10:45 11:00 {reason}"]

    morning.push_back(morning.ann_bo, 14)
    expect morning.starts() == ["10:14", "10:59", "12:00", "11:44"]
  })
}

test "a start at the end of time isn't moved by less than was asked" {
  play(() => {
    morning = Morning()
    last = Moment.checked_from_micros(1 << 59) else panic("that's the last Moment")
    morning.study.rearrange(morning.ann_bo, Plan { starts_at: last - 5m, place: "Room 4" })
    expect morning.study.refused(morning.confirmation(morning.ann_bo, 15))
      == ["The new start is too far in the future."]
  })
}

test "a confirmation is refused if the moves would now be different" {
  play(() => {
    morning = Morning()
    call = morning.confirmation(morning.ann_bo, 15)
    match each("fewer", "more", "another old start", "another new start") {
      "fewer" => decline_newest(morning.study.di)
      "more" => morning.study.rearrange(morning.ed_fay, booked("11:30", 45))
      "another old start" => morning.study.rearrange(morning.cy_di, booked("10:50", 45))
      else => morning.study.rearrange(morning.ann_bo, booked("10:00", 40))
    }

    expect morning.study.refused(call) == [changed]
  })
}

test "moves that no list could show aren't made" {
  play(() => {
    morning = Morning()
    moves =
      morning.study.admin.send(Server.delays.list_moves(morning.ann_bo, 15)).map(it => it.move)
    forged: List<List<Move>> = [
      [],
      moves[..1],
      moves + moves,
      [moves[0], Move { ..moves[1], to: friday("16:00") }],
    ]
    for seen in forged {
      expect morning.study.refused(Server.delays.push_back(morning.ann_bo, 15, Seen.of(seen)))
        == [changed]
    }
  })
}

test "an acceptance or a new place doesn't stop a confirmation, and isn't undone by it" {
  play(() => {
    morning = Morning()
    call = morning.confirmation(morning.ann_bo, 15)
    accept_newest(morning.study.bo)
    morning.study.rearrange(morning.cy_di, booked("10:45", 45, "Room 5"))
    morning.study.admin.send(call)
    expect morning.study.interviews()[..2].map(it => (it.plan, it.stage))
      == [(booked("10:15", 45), Stage.agreed), (booked("11:00", 45, "Room 5"), Stage.agreed)]
  })
}

test "of two researchers who confirm the same moves at once, one succeeds" {
  play(() => {
    morning = Morning()
    researchers = [morning.study.admin, invited("rae", :researcher).0]
    call = morning.confirmation(morning.ann_bo, 15)
    mail = mail_from(() => {
      replies = simulate(only: [], () => tasks.map_index(2, i => researchers[i].post_call(call)))
      expect replies.count(reply => reply.status() == 200) == 1
      expect replies.count(reply => reply.contains(changed)) == 1
    })

    expect mail == four_are_told and morning.starts() == ["10:15", "11:00", "12:00"]
  })
}

test "of a confirmation and an invitation that clash and come at once, just one is made" {
  play(() => {
    morning = Morning()
    (study, rae) = (copy morning.study, invited("rae", :researcher).0)
    by_hand = Server.interviews.invite(study.id("Bo"), study.id("Di"), booked("11:30", 15))
    requests = [
      study.admin.new_call(morning.confirmation(morning.ann_bo, 15)),
      rae.new_call(by_hand),
    ]
    replies = simulate(only: [], () => tasks.map_index(2, i => requests[i].send()))
    expect replies.count(reply => reply.contains("would overlap Di")) == 1
    expect morning.starts().join(" ")
      == if replies[0].status() == 200 { "10:15 11:00 12:00" } else { "10:00 10:45 12:00 11:30" }
  })
}

test "a confirmation makes all of its moves or none, even if the server crashes" {
  play(() => {
    morning = Morning()
    call = morning.confirmation(morning.ann_bo, 31)
    reply = simulate(() => morning.study.admin.post_call(call))
    if reply.end is not :status(200) and morning.starts() == ["10:00", "10:45", "12:00"] {
      morning.study.admin.send(call)
    }

    expect morning.starts() == ["10:31", "11:16", "12:01"]
  })
}

test "a volunteer can't see or make the moves, even of her own interview" {
  play(() => {
    morning = Morning()
    ann = copy morning.study.ann
    expect ann.send(Server.delays.list_moves(morning.ann_bo, 15)) fails e and e.kind is :forbidden
    expect ann.send(morning.confirmation(morning.ann_bo, 15)) fails e and e.kind is :forbidden
    expect morning.starts() == ["10:00", "10:45", "12:00"]
  })
}
