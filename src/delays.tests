import calls { Seen }
import server/scenarios { wait }
import ../share/plan { Stage }
import ./interview { booked, friday, in_room_four, round_at }
import ./invitations { accept_newest, decline_newest }
import ./knock_on { move_text }
import ./main { play }
import ./planning { Settings, anyone }
import ./rounds
import ./sample_study { Study, fill_in, meanings }
import ./sending { mails_from, prepared }
import ./volunteering { enrolled }

with scenarios

// A round in Room 4, with 45-minute slots for Ann & Bo at 10:00, Cy & Di at 10:45 and Ed & Fay at
// 12:00. Ann, Cy and Di have accepted. The texts are the round's id and its interviews'.
pub data Morning { study: Study, round_id: Text, ann_bo: Text, cy_di: Text, ed_fay: Text }

pub fn Morning.new() -> Morning {
  study = Study.of_six()
  round_id =
    study.admin.send(prepared(study, Settings {}, :new(round_at(["10:00", "10:45", "12:00"]))))
  for volunteer in [study.ann, study.cy, study.di] { accept_newest(volunteer) }
  ids = study.admin.send(Server.rounds.one(round_id)).slots.map(slot => slot.interviews[0].id)
  Morning { study, round_id, ann_bo: ids[0], cy_di: ids[1], ed_fay: ids[2] }
}

// Each move, as in "Ann & Bo 10:00 10:15", with any refusal after it.
fn Morning.listed(self, id: Text, delay: Delay) -> List<Text> {
  @study.admin.send(Server.delays.list_moves(id, delay)).map(it => {
    text = move_text("{it.summary.first.name} & {it.summary.second.name}", it.move)
    if it.refusal is some(reason) { "{text} {reason}" } else { text }
  })
}

// In the order that they were made, which begins with Ann & Bo, Cy & Di and Ed & Fay.
pub fn Morning.interviews(self) -> List<Summary> {
  @study.admin.send(Server.interviews.list()).reversed()
}

test "listing the moves saves nothing and mails nobody, and a gap absorbs the delay" {
  play(() => {
    morning = Morning()
    (late, before) = (morning.ann_bo, morning.interviews())
    mails = mails_from(() => {
      expect morning.listed(late, 15) == ["Ann & Bo 10:00 10:15", "Cy & Di 10:45 11:00"]
      expect morning.listed(late, 30) == ["Ann & Bo 10:00 10:30", "Cy & Di 10:45 11:15"]
      expect morning.listed(late, 31)
        == ["Ann & Bo 10:00 10:31", "Cy & Di 10:45 11:16", "Ed & Fay 12:00 12:01"]
      expect morning.listed(late, 240)
        == ["Ann & Bo 10:00 14:00", "Cy & Di 10:45 14:45", "Ed & Fay 12:00 15:30"]
    })

    expect mails.sum() == 0 and morning.interviews() == before
  })
}

test "an interview that's over or off isn't moved, and can't be delayed" {
  play(() => {
    morning = Morning()
    match each("withdrawn", "canceled", "finished") {
      "withdrawn" => decline_newest(morning.study.di)
      "canceled" =>
        morning.study.admin.send(Server.interviews.cancel(morning.cy_di, Seen.of(Stage.agreed)))
      else => morning.study.admin.send(Server.interviews.finish(morning.cy_di))
    }

    expect morning.listed(morning.ann_bo, 60) == ["Ann & Bo 10:00 11:00"]
    expect morning.listed(morning.ann_bo, 90) == ["Ann & Bo 10:00 11:30", "Ed & Fay 12:00 12:15"]
    expect morning.listed(morning.cy_di, 15) fails e and e.kind is :invalid
  })
}

test "an interview with no time, or outside the round, isn't moved and can't be delayed" {
  play(() => {
    morning = Morning()
    morning.study.rearrange(morning.cy_di, in_room_four)
    by_hand = morning.study.invite("Cy", "Bo", booked("12:15"))
    _ = morning.study.admin.send(prepared(morning.study, anyone, :new(round_at(["10:45"]))))
    expect morning.listed(morning.ed_fay, 15) == ["Ed & Fay 12:00 12:15"]
    expect morning.listed(morning.ann_bo, 90) == ["Ann & Bo 10:00 11:30", "Ed & Fay 12:00 12:15"]
    expect morning.listed(morning.cy_di, 15) fails e and e.message.contains("has no time")
    expect morning.listed(by_hand, 15) fails e and e.message.contains("isn't in a round")
    expect morning.listed("unknown", 15) fails e and e.kind is :not_found
  })
}

test "a tie goes by the slots, and not by which was invited first" {
  play(() => {
    morning = Morning()
    decline_newest(morning.study.bo)
    fill_in(enrolled("Gus"), meanings([2]))
    _ = morning.study.admin.send(prepared(morning.study, Settings {}, :saved(morning.round_id)))
    ann_gus = morning.interviews()[3].id
    morning.study.rearrange(morning.cy_di, booked("10:00", 45, "Room 5"))
    expect morning.listed(ann_gus, 5) == ["Ann & Gus 10:00 10:05", "Cy & Di 10:00 10:50"]
    expect morning.listed(morning.cy_di, 5) == ["Cy & Di 10:00 10:05"]
  })
}
