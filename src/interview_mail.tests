import calls { Edit }
import server/scenarios { checkpoint, last_as_reply, wait }
import ../share/plan { Plan }
import ./helpers/inboxes { mail_from }
import ./helpers/samples { in_room_four }
import ./helpers/study { Study }
import ./helpers/volunteers { accept_newest, decline_newest, newest_invitation }
import ./interviews
import ./main { play }

test "volunteers are mailed about each step that someone else takes" with scenarios {
  play(() => {
    study = Study()
    expect mail_from(() => { _ = study.invite("Ann", "Bo") })
      .all(line => line == "You're invited to talk about slang.")
    expect mail_from(() => accept_newest(study.ann)) == ["", ""]
    expect mail_from(() => accept_newest(study.bo)) == ["Your discussion list is ready.", ""]

    id = newest_invitation(study.ann).id
    moving =
      Server.interviews.rearrange(id, Edit.of(in_room_four, Plan { ..in_room_four, place: "Hall" }))
    expect mail_from(() => { _ = study.admin.send(moving) })
      .all(line => line.contains("a new time or place"))
    expect mail_from(() => decline_newest(study.ann)) == ["", "Your interview is off."]
  })
}
