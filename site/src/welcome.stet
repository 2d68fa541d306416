// What a visitor sees: the idea in a few words, beside the form to sign in.
import icons { Icon }
import ./sign_in { SignInForm }

pub view Welcome() {
  <main class="welcome">
    <section class="pitch">
      <p class="wordmark"><Icon name={icons.scroll_text}/>"Latecomers"</p>
      <h1>"Write the ballet down once. Share the cost ever after."</h1>
      <p>
        "The first company pays for the notation. Each one that comes later pays its fair part, and all of that goes back to those who came before."
      </p>
      <Example/>
    </section>
    <section class="door"><SignInForm/></section>
  </main>
}

view Example() {
  <div class="example">
    <span>"One company"</span>
    <div><b style.flex="6">"$60,000"</b></div>
    <span>"A second joins"</span>
    <div><b style.flex="3">"$36,000"</b><b style.flex="2">"$24,000"</b></div>
    <span>"And a third"</span>
    <div>
      <b style.flex="3">"$30,000"</b>
      <b style.flex="2">"$20,000"</b>
      <b style.flex="1">"$10,000"</b>
    </div>
  </div>
}
