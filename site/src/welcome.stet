// What a visitor sees: what the app is, and the way in.
import icons { Icon }
import ./seeker/trail_screen { HowToPlay }
import ./sign_in { SignInForm }
import ./trail_parts { FormulaText }

pub view Welcome() {
  <main class="welcome">
    <div class="stack">
      <p class="row wordmark"><Icon name={icons.signpost}/>"Puzzle Trails"</p>
      <h1>"A walk, hidden in arithmetic"</h1>
      <FormulaText text="A × 216 + B × 7 = where next?"/>
      <HowToPlay/>
    </div>
    <SignInForm/>
  </main>
}
