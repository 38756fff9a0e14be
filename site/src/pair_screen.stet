// One pair's meanings side by side, and the form that invites them.
import router
import widgets/toasts
import ../../share/plan { usual_minutes }
import ../../src/comparison { Comparison }
import ../../src/interviews
import ../../src/people
import ./hide_meanings { HideMeaningsSwitch, UnlessHidden, Voices, discreet }
import ./layout { Field, Shell }
import ./names { Label, Names }
import ./stages { StageBadge }

view PairScreen(first_id: Text, second_id: Text) at "/pairs/{first_id}/{second_id}" in Shell {
  live pair = await Server.comparison.of_pair(first_id, second_id)
  live addresses = await Server.people.namesakes()
  live first = discreet(Label(first_id, @pair.first_name, @addresses))
  live second = discreet(Label(second_id, @pair.second_name, @addresses))

  <title>"{@pair.first_name} & {@pair.second_name}"</title>
  <header>
    <hgroup>
      <h1><Names labels={[@first, @second]}/></h1>
      <p>"They use {@pair.differing.size.with_noun("expression", "expressions")} differently."</p>
    </hgroup>
    <HideMeaningsSwitch/>
  </header>
  <div class="with-sidebar">
    <Meanings pair={@pair} first={@first} second={@second}/>
    <aside class="card stack">
      <h2>"Invite them to talk"</h2>
      if @pair.refusal is some(reason) {
        <p class="muted">{reason}</p>
      } else {
        <InviteForm first_id={first_id} second_id={second_id}/>
      }
      for interview in @pair.interviews.reversed() {
        <p class="row">
          <StageBadge stage={interview.stage}/>
          <a href="/interviews/{interview.id}">"See the interview"</a>
        </p>
      }
    </aside>
  </div>
}

view Meanings(pair: Comparison, first: Label, second: Label) {
  <div class="stack">
    <div class="usages">
      for usage in pair.differing {
        <div class="card usage">
          <h2 class="phrase">{usage.phrase}</h2>
          <Voices usage={usage} first={first} second={second}/>
        </div>
      }
    </div>
    if not pair.agreeing.is_empty() {
      <UnlessHidden>
        <h2>"They agree on these, which don't count"</h2>
        <ul class="list">
          for usage in pair.agreeing {
            <li><strong>{usage.phrase}</strong><span class="muted">{usage.first else ""}</span></li>
          }
        </ul>
      </UnlessHidden>
    }
  </div>
}

view InviteForm(first_id: Str, second_id: Str) {
  <form
    on.submit={
      id = await Server.interviews.invite(first_id, second_id, form)
      toasts.show("They've been invited.", kind: :success)
      router.push("/interviews/{id}")
    }
  >
    <p class="muted">
      "They'll see each other's names now, and the list once they've both accepted."
    </p>
    <Field label="Where" name="place" placeholder="A room, or a link to a call"/>
    <Field label="When (optional)" name="starts_at" type="datetime-local"/>
    <Field label="Length in minutes" name="minutes" inputmode="numeric" value={usual_minutes}/>
    <button class="primary">"Send the invitation"</button>
  </form>
}
