// Where a volunteer says what they mean by each expression.
import calls
import icons { Icon }
import ../../src/account
import ../../src/answers { Question }
import ../../share/wording { Answer, why_answers_are_held }
import ./layout { Shell }

view WordsScreen() at "/my-words" in Shell {
  live questions = await Server.answers.questions()
  live me = await Server.account.me()

  <title>"My words"</title>
  <hgroup>
    <h1>"What do you mean by these?"</h1>
    <p>
      "Pick the meaning that you use most. Each choice is saved at once, and only the researchers see it."
    </p>
  </hgroup>
  if @me.are_answers_held {
    <div class="alert">
      <p>"{why_answers_are_held} " <a href="/my-interviews">"See your invitations"</a></p>
    </div>
  }
  if @questions.is_empty() {
    <p class="empty">
      "The researchers haven't listed any expressions yet. Please come back soon."
    </p>
  } else {
    <Progress questions={@questions}/>
  }
  <div class="cards">
    for question in @questions {
      <QuestionCard question={question} is_held={@me.are_answers_held}/>
    }
  </div>
}

view Progress(questions: [Question]) {
  live answered = questions.count(question => question.answer is not none)

  <div class="progress-line">
    <progress aria-label="Answered" value={@answered} max={questions.size}></progress>
    <strong role="status">"{@answered} of {questions.size} answered"</strong>
    if questions.first_where(question => question.answer is none) is some(next) {
      <a href="#word-{next.id}">"Next: {next.wording.phrase}"</a>
    } else {
      <span class="muted">"Thank you! Any invitation will be under My interviews."</span>
    }
  </div>
}

view QuestionCard(question: Question, is_held: Bool) {
  live decision = calls.deciding_on(question.wording)

  // A choice shows while it's being saved, and goes back if it's refused.
  live chosen: Answer? = if Server.answers.give.pending_for(question.id) is some(call) {
    call.answer
  } else {
    question.answer
  }

  fn choose(answer: Answer) { Server.answers.give(question.id, @decision.seen, answer) }

  <article class="card stack" id="word-{question.id}">
    <div>
      <div class="row">
        <h2 class="phrase">{question.wording.phrase}</h2>
        if question.answer is not none and question.answer == @chosen {
          <span class="badge success end"><Icon name={icons.check}/>"Saved"</span>
        }
      </div>
      if not question.wording.example.is_blank() {
        <q class="example">{question.wording.example}</q>
      }
    </div>
    <fieldset
      class="choices"
      role="radiogroup"
      aria-label={question.wording.phrase}
      disabled={is_held}
    >
      for meaning in question.wording.meanings {
        <Choice
          question={question}
          answer={:means(meaning.id)}
          chosen={@chosen}
          on.choose={choose(value)}
        />
      }
      <Choice question={question} answer={:not_used} chosen={@chosen} on.choose={choose(value)}/>
    </fieldset>
  </article>
}

view Choice(question: Question, answer: Answer, chosen: Answer?, on.choose: Answer) {
  <label class="choice" class.not-used={answer is :not_used}>
    <input
      type="radio"
      name="answer-{question.id}"
      data-never-store=""
      checked={chosen == answer}
      on.change={on.choose(answer)}
    />
    {question.wording.meaning_of(answer) else "I don't use “{question.wording.phrase}”"}
  </label>
}
