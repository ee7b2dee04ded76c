// What a visitor sees: the idea of the board, and the way in.
import ./parts { HowItWorks }
import ./sign_in { SignInForm }

pub view Welcome() {
  <main class="welcome">
    <div class="bed dark pitch">
      <p class="eyebrow">"Help with the makerspace's laser cutter"</p>
      <h1>"Your Turn to Answer"</h1>
      <p class="lead">"The best person to explain it is someone who has just learned it."</p>
      <HowItWorks/>
    </div>
    <SignInForm/>
  </main>
}
