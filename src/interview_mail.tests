import server/scenarios
import ../share/plan { Plan }
import ./helpers/inboxes { it_is_rearranged, mail_from, told, you_are_invited }
import ./helpers/samples { in_room_four }
import ./helpers/study { Study }
import ./helpers/volunteers { accept_newest, decline_newest, newest_invitation }
import ./main { play }

test "volunteers are mailed about each step that someone else takes" with scenarios {
  play(() => {
    study = Study()
    expect mail_from(() => { _ = study.invite("Ann", "Bo") })
      == told(["Ann", "Bo"], you_are_invited)
    expect mail_from(() => accept_newest(study.ann)).is_empty()
    expect mail_from(() => accept_newest(study.bo)) == ["Ann: Your discussion list is ready."]

    id = newest_invitation(study.ann).id
    expect mail_from(() => study.rearrange(id, Plan { ..in_room_four, place: "Hall" }))
      == told(["Ann", "Bo"], it_is_rearranged)
    expect mail_from(() => decline_newest(study.ann)) == ["Bo: Your interview is off."]
  })
}
