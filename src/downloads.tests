import server/scenarios { anonymous }
import ./helpers/study { Study }
import ./main { play }

with scenarios

test "a researcher downloads every answer" {
  play(() => {
    study = Study()
    rows = study.download("answers.csv")
    expect rows.size == 1 + 15
    expect rows.has("{study.id("Cy")},salty,yes,pricey,no")
    expect rows.has("{study.id("Di")},bet,no,,no")
  })
}

test "a researcher downloads each list, with what was covered" {
  play(() => {
    study = Study()
    (id, ann, cy) = (study.agree("Ann", "Cy"), study.id("Ann"), study.id("Cy"))
    study.admin.send(study.ticking(id, "bet"))
    rows = study.download("interviews.csv")
    expect rows.size == 1 + 3
    expect rows[1] == "{id},agreed,salty,{ann},bitter,{cy},pricey,no"
    expect rows[2] == "{id},agreed,bet,{ann},okay,{cy},watch me,yes"
  })
}

test "nobody else can download anything" {
  play(() => {
    ann = Study().ann
    for path in ["/downloads/answers.csv", "/downloads/interviews.csv"] {
      expect ann.get(path).status() == 403 and anonymous().get(path).status() == 401
    }
  })
}
