// What a visitor sees: the idea of the workshop, and the form for signing in.
import ./sign_in { SignInForm }

pub view Welcome() {
  <main class="welcome">
    <div class="stack">
      <h1>"First books that children can really read"</h1>
      <p class="muted">
        "Primer Workshop checks that each story uses only the letters and words that a class has been taught."
      </p>
      <figure class="writing-paper">
        <p class="story-title local" lang="tpi" translate="no">
          "Mi go si" <mark>"ng"</mark> "si" <mark>"ng"</mark> "."
        </p>
        <figcaption>"This class knows n and g, but ng is a letter of its own."</figcaption>
      </figure>
    </div>
    <SignInForm/>
  </main>
}
