// What a visitor sees: what the study is about, and the form to sign in.
import ./sign_in { SignInForm }

pub view Welcome() {
  <main class="welcome">
    <div class="stack">
      <h1>"Same word, " <em>"different meaning."</em></h1>
      <p class="lead">
        "Tell us what you mean by the slang that you use. A researcher may then invite you to talk with someone who says the same things, and means something else."
      </p>
      <div class="bubbles">
        <p><q>"That was so salty."</q><small>"bitter about losing"</small></p>
        <p><q>"That was so salty."</q><small>"full of swearing"</small></p>
      </div>
      <p class="muted">"For volunteers who are 18 or older."</p>
    </div>
    <SignInForm/>
  </main>
}
