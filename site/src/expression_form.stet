// The form in which a researcher words an expression and its meanings.
import editing { Draft }
import icons { Icon }
import router
import ../../src/expressions
import ../../share/wording { Wording }
import ./layout { Field, Shell }

view NewExpression() at "/expressions/new" in Shell {
  var draft = Draft<Wording>.blank().preset((edit new) => {
    for id in 1..=3 { new.meanings.add().id.set(id) }
  })

  <title>"Add an expression"</title>
  <form
    class="card reading-width"
    edits={edit @draft}
    key={1}
    on.submit={
      _ = await Server.expressions.add(form)
      router.push("/expressions")
    }
  >
    <h1>"Add an expression"</h1>
    <WordingFields draft={edit @draft}/>
  </form>
}

view WordingFields(edit draft: Draft<Wording>) {
  <Field label="Expression" value={edit @draft.phrase} autocomplete="off" autofocus/>
  <Field
    label="Example (optional)"
    placeholder="A sentence that fits every meaning"
    value={edit @draft.example}
  />
  <fieldset class="stack">
    <legend>"Possible meanings"</legend>
    <small class="muted">
      "Give at least three. With two, a discussion list would tell each volunteer what the other chose."
    </small>
    for i, meaning in @draft.meanings {
      <div class="meaning-field">
        <div><input aria-label="Meaning {i + 1}" value={edit @draft.meanings[i].text}/></div>
        <button
          type="button"
          class="ghost icon"
          aria-label="Remove meaning {i + 1}"
          disabled={@draft.meanings.size <= 3}
          on.click={_ = @draft.meanings.remove(i)}
        >
          <Icon name={icons.x}/>
        </button>
      </div>
    }
    <div>
      <button type="button" on.click={@draft.meanings.add().id.set(Random.below(1 << 50))}>
        <Icon name={icons.plus}/>
        "Add a meaning"
      </button>
    </div>
  </fieldset>
  <footer>
    <button class="primary">"Save"</button>
    <button type="button" on.click={router.push("/expressions")}>"Cancel"</button>
  </footer>
}
