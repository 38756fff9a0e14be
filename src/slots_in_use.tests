// A slot can't be filled while one of its round's open interviews overlaps it.
import calls { Seen }
import server/scenarios
import ../share/plan { Stage }
import ./delays { Morning }
import ./interview { booked }
import ./interviews
import ./invitations { decline_newest }
import ./main { play }
import ./planning { Settings }
import ./sending { prepared }

with scenarios

// Ann & Bo still have 10:00, and the slots at 10:45 and 12:00 are empty.
fn morning_with_empty_slots() -> Morning {
  morning = Morning()
  decline_newest(morning.study.di)
  morning.study.admin.send(Server.interviews.cancel(morning.ed_fay, Seen.of(Stage.invited)))
  morning
}

test "filling doesn't send Cy & Ed to the room that Ann & Bo have been delayed in" {
  play(() => {
    morning = morning_with_empty_slots()
    morning.study.admin.send(morning.confirmation(morning.ann_bo, 30))
    _ = morning.study.admin.send(prepared(morning.study, Settings {}, :saved(morning.round_id)))
    expect morning.interviews().filter(it => it.stage.is_open()).map(it => it.plan)
      == [booked("10:30", 45), booked("12:00", 45)]
  })
}
