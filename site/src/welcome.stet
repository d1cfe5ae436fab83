// What a visitor sees in place of any screen, until they sign in.
import ./session_parts { Record }
import ./sign_in { SignInForm }

pub view Welcome() {
  <main class="welcome">
    <section class="cover dark">
      <Record year={1968}/>
      <p class="eyebrow">"The studio's desk for missing credits"</p>
      <h1>"I Played on That Session"</h1>
      <p class="lead">
        "Plenty of people played on these records whose names never reached the label."
      </p>
      <ol>
        <li><strong>"Find your session"</strong>" and say what you played."</li>
        <li>
          <strong>"We ask the others"</strong>
          " who were in the room. Only the archivist reads their answers."
        </li>
        <li>
          <strong>"The archivist decides,"</strong>" and if it holds, your name goes in the book."
        </li>
      </ol>
    </section>
    <SignInForm/>
  </main>
}
