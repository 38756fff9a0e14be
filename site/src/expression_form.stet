// The form in which a researcher words an expression and its meanings.
import editing { Draft }
import icons { Icon }
import router
import ../../src/expressions
import ../../share/wording { Wording }
import ./layout { Field, Shell }

view NewExpression() at "/expressions/new" in Shell {
  var draft = Draft<Wording>.blank().preset((edit new) => {
    for id in 1..=3 { new.meanings.add().id.set(id) }
  })

  <title>"Add an expression"</title>
  <form
    class="card reading-width"
    edits={edit @draft}
    key={1}
    on.submit={
      _ = await Server.expressions.add(form)
      router.push("/expressions")
    }
  >
    <h1>"Add an expression"</h1>
    <WordingFields draft={edit @draft}/>
  </form>
}

view EditExpression(id: Text) at "/expressions/{id}/edit" in Shell {
  live results = await Server.expressions.one(id)
  live saved = @results.entry.wording
  var draft = Draft.of(@saved)

  <title>"Edit an expression"</title>
  <form
    class="card reading-width"
    edits={edit @draft}
    key={id}
    on.submit={
      await Server.expressions.reword(id, form)
      router.push("/expressions")
    }
  >
    <h1>"Edit an expression"</h1>
    if @results.answered > 0 {
      <p class="alert">
        "This has been answered, so you can only add meanings. To reword it, retire it and add it again."
      </p>
    }
    <WordingFields draft={edit @draft} locked={if @results.answered > 0 { @saved } else { none }}/>
  </form>
}

// `locked` is the wording that volunteers have answered. A field that had already been changed when
// the first answer came stays open, so that it can be put back.
view WordingFields(edit draft: Draft<Wording>, locked: Wording? = none) {
  <Field
    label="Expression"
    value={edit @draft.phrase}
    readonly={locked?.phrase == @draft.phrase.text()}
    autocomplete="off"
    autofocus
  />
  <Field
    label="Example (optional)"
    placeholder="A sentence that fits every meaning"
    value={edit @draft.example}
    readonly={locked?.example == @draft.example.text()}
  />
  <fieldset class="stack">
    <legend>"Possible meanings"</legend>
    <small class="muted">
      "Give at least three. With two, a discussion list would tell each volunteer what the other chose."
    </small>
    for i, meaning in @draft.meanings {
      is_locked =
        locked is some(answered) and meaning.value() is some(typed) and answered.meanings.has(typed)
      <div class="meaning-field">
        <div>
          <input
            aria-label="Meaning {i + 1}"
            value={edit @draft.meanings[i].text}
            readonly={is_locked}
          />
        </div>
        <button
          type="button"
          class="ghost icon"
          aria-label="Remove meaning {i + 1}"
          disabled={is_locked or @draft.meanings.size <= 3}
          on.click={_ = @draft.meanings.remove(i)}
        >
          <Icon name={icons.x}/>
        </button>
      </div>
    }
    <div>
      <button type="button" on.click={@draft.meanings.add().id.set(Random.below(1 << 50))}>
        <Icon name={icons.plus}/>
        "Add a meaning"
      </button>
    </div>
  </fieldset>
  <footer>
    <button class="primary">"Save"</button>
    <button type="button" on.click={router.push("/expressions")}>"Cancel"</button>
  </footer>
}
