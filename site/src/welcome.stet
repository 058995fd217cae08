// What a visitor sees in place of any screen: how the forum works, and the way in.
import ./layout { Brand }
import ./sign_in { SignInForm }

pub view Welcome() {
  <main class="welcome">
    <div class="stack pitch">
      <Brand/>
      <h1>"Nobody has the whole answer. Between us, we do."</h1>
      <p class="muted">
        "A forum for restorers of old German cars. Ask about a job, and then build the procedure from the sentences that helped. Every helper keeps their words, and gets their share."
      </p>
    </div>
    <SignInForm/>
    <figure class="card stack example">
      <figcaption class="muted">"For example: how do I free a seized sunroof?"</figcaption>
      <ExampleStep number={1} color={1} credit="Dieter">"Pull the sunroof fuse first."</ExampleStep>
      <ExampleStep number={2} color={0} credit="Added by Katrin, who asked">
        "Mask the headliner with old towels."
      </ExampleStep>
      <ExampleStep number={3} color={2} credit="Ulrike">
        "Turn the motor by hand, a quarter turn each way."
      </ExampleStep>
    </figure>
  </main>
}

view ExampleStep(number: Int, color: Int, credit: Str, children: view()) {
  <div class="step color-{color}">
    <span class="step-number">{number}</span>
    <div class="step-body">
      <p class="step-words">children()</p>
      <small class="source">{credit}</small>
    </div>
  </div>
}
