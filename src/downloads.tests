import csv
import server/scenarios { anonymous }
import ./expressions
import ./helpers/inboxes { mail_from }
import ./helpers/samples { worded }
import ./helpers/study { Study }
import ./helpers/volunteers { accept_newest, choose, newest_invitation }
import ./main { play }

with scenarios

test "a researcher downloads every answer" {
  play(() => {
    study = Study()
    rows = study.download("answers.csv")
    expect rows.size == 1 + 15
    expect rows.has("{study.id("Cy")},salty,yes,pricey,no")
    expect rows.has("{study.id("Di")},bet,no,,no")
  })
}

test "a researcher downloads each list, with what was covered" {
  play(() => {
    study = Study()
    (id, ann, cy) = (study.agree("Ann", "Cy"), study.id("Ann"), study.id("Cy"))
    study.admin.send(study.ticking(id, "bet"))
    rows = study.download("interviews.csv")
    expect rows.size == 1 + 3
    expect rows[1] == "{id},agreed,salty,{ann},bitter,{cy},pricey,no"
    expect rows[2] == "{id},agreed,bet,{ann},okay,{cy},watch me,yes"
  })
}

test "an invitation that has lapsed has no row, and the retired expression's answers still do" {
  play(() => {
    study = Study.of_six()
    _ = study.invite("Ed", "Fay")
    accept_newest(study.ed)
    study.while_retired(["salty"], () => {
      expect mail_from(() => accept_newest(study.fay)) == ["Ed: Your interview is off."]
      expect newest_invitation(study.fay).stage is :lapsed
      expect study.download("interviews.csv").size == 1
      rows = study.download("answers.csv")
      expect rows[0].ends_with("volunteer,expression,uses it,meaning,retired")
      expect rows.has("{study.id("Fay")},salty,yes,bitter,yes")
    })
  })
}

test "an expression can't be taken for a formula, and a meaning stays whole in its cell" {
  play(() => {
    (study, meaning) = (Study.of_six(), `yes, "really"`)
    _ = study.admin.send(Server.expressions.add(worded("=bet", [meaning, "no", "maybe"])))
    choose(study.fay, "=bet", :means(1))
    rows = csv.rows(study.download("answers.csv").join("\n"), ',')
    expect rows.last() == [study.id("Fay"), "'=bet", "yes", meaning, "no"]
  })
}

test "nobody else can download anything" {
  play(() => {
    ann = Study().ann
    for path in ["/downloads/answers.csv", "/downloads/interviews.csv"] {
      expect ann.get(path).status() == 403 and anonymous().get(path).status() == 401
    }
  })
}
