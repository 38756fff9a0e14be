// Where a newcomer reads what taking part means, and declares that they're an adult.
import icons { Icon }
import router
import ../../src/volunteering
import ./layout { Shell }

view EnrollScreen() at "/take-part" in Shell {
  <title>"Take part"</title>
  <div class="stack reading-width">
    <hgroup>
      <h1>"Before you start"</h1>
      <p>"We're studying slang that means different things to different people."</p>
    </hgroup>
    <ul class="list">
      <li>
        <Icon name={icons.list_checks}/>
        <div>
          "Say what you mean by each expression"
          <small>
            "There are no wrong answers. You can change yours, except while you have an invitation that's awaiting replies."
          </small>
        </div>
      </li>
      <li>
        <Icon name={icons.messages_square}/>
        <div>
          "You may be invited to talk with another volunteer"
          <small>"They'll see your name. You're always free to say no."</small>
        </div>
      </li>
      <li>
        <Icon name={icons.eye_off}/>
        <div>
          "Only the researchers see which meanings you chose"
          <small>
            "If you both accept, you each get a list of the expressions that you use differently."
          </small>
        </div>
      </li>
    </ul>
    <form
      class="card"
      on.submit={
        await Server.volunteering.enroll(form)
        router.push("/")
      }
    >
      <div><label><input type="checkbox" name="is_adult"/> "I'm 18 or older"</label></div>
      <button class="primary">"Take part"</button>
    </form>
  </div>
}
