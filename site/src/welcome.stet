// What a visitor sees at any address.
import ./fjord { Fjord }
import ./sign_in { SignInForm }

pub view Welcome() {
  <Fjord bookmark={2} chapters={5}/>
  <main class="welcome">
    <div class="stack">
      <h1>"The Spoiler Safe Companion"</h1>
      <p class="muted">
        "Our circle's guide to who's who and what's where. It goes only as far as your bookmark, so it makes no difference when the boat brings you the book."
      </p>
    </div>
    <SignInForm/>
  </main>
}
