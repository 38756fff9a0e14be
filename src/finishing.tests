// Marking an interview as finished after it has been called off.
import server/scenarios { wait }
import ./delays { Morning }
import ./interview { friday }
import ./interviews
import ./invitations { accept_newest, newest_invitation }
import ./main { play }
import ./volunteering

with scenarios

fn morning_with_ann_and_bo_agreed() -> Morning {
  morning = Morning()
  accept_newest(morning.study.bo)
  morning
}

fn wait_until(clock: Str) { wait(friday(clock) - Clock.now()) }

test "an interview that was held can be marked as finished after Bo has left the study" {
  play(() => {
    morning = morning_with_ann_and_bo_agreed()
    wait_until("11:00")
    morning.study.bo.send(Server.volunteering.leave())
    morning.study.admin.send(Server.interviews.finish(morning.ann_bo))
    expect newest_invitation(morning.study.ann).stage is :finished
  })
}
