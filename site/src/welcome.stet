// What a visitor sees: the idea in a few words, beside the form to sign in.
import icons { Icon }
import ./sign_in { SignInForm }

pub view Welcome() {
  <main class="welcome">
    <section class="pitch">
      <p class="wordmark"><Icon name={icons.scroll_text}/>"Latecomers"</p>
      <h1>"Write the ballet down once. Share the cost ever after."</h1>
      <p>
        "The first company pays for the notation. Each one that comes later pays its fair part, and all of that goes back to those who came before."
      </p>
    </section>
    <section class="door"><SignInForm/></section>
  </main>
}
