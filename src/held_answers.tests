// A volunteer's answers are held while they have an invitation that's awaiting replies.
import calls { Seen }
import server/scenarios
import ./account { signed_in }
import ./answers { choose, question_about }
import ./invitations { accept_newest, list_of }
import ./main { play }
import ./sample_study { Study }

with scenarios

test "Fay gets the same list whichever other meaning Ed chose, though she tries one of them" {
  play(() => {
    (study, ed, fay) = (Study.of_six(), signed_in("Ed"), signed_in("Fay"))
    choose(ed, "salty", :means(each(2, 3)))
    _ = study.invite("Ed", "Fay")
    accept_newest(ed)
    salty = question_about(fay, "salty")
    _ = fay.post_call(Server.answers.give(salty.id, Seen.of(salty.wording), :means(2)))
    accept_newest(fay)
    expect list_of(fay) == ["salty"]
  })
}
