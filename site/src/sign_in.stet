// Signing in, which loads the page afresh at the same address.
import icons { Icon }
import ../../src/account
import ./layout { Brand, Field }

// What a visitor sees at any address that needs an account.
pub view Welcome() {
  <main class="welcome">
    <div class="pitch">
      <Brand/>
      <h1>"Ask the personnel office anything, and stay one of the crowd."</h1>
      <ul>
        <li>
          <Icon name={icons.eye_off}/>
          <p>
            <strong>"No name on your question"</strong>
            "Advisers can't see who asked, or which questions came from the same person."
          </p>
        </li>
        <li>
          <Icon name={icons.users}/>
          <p>
            <strong>"See the crowd before you share"</strong>
            "If an adviser needs your department, site or length of service, you first see how many colleagues fit."
          </p>
        </li>
        <li>
          <Icon name={icons.shield_check}/>
          <p>
            <strong>"Never fewer than five"</strong>
            "A detail that would narrow you down any further can't be shared."
          </p>
        </li>
      </ul>
    </div>
    <SignInForm/>
  </main>
}

view SignInForm() {
  <div class="card stack">
    <h2>"Welcome"</h2>
    <form on.submit={await Server.account.sign_in(form)}>
      <Field label="Email" name="email" type="email" required autocomplete="username"/>
      <Field
        label="Password"
        name="password"
        type="password"
        required
        autocomplete="current-password"
      />
      <button class="primary">"Sign in"</button>
      // This loads a new page, so that SignInAgain doesn't stay over it.
      <a href="/forgot-password" rel="external">"Forgot your password?"</a>
    </form>
    <small class="muted">"New here? Ask an administrator to invite you."</small>
  </div>
}

// For a session that ends while a screen is open. The same person signs in with no reload.
pub view SignInAgain() {
  // Escape does nothing, since there's no screen to go back to.
  <dialog aria-label="Sign in again" class="sign-in-again" on.cancel={}>
    <SignInForm/>

    // This follows the form so that it doesn't get the focus, where a typed space would press it.
    <div class="row">
      <p>"Your session has ended."</p>
      <button class="end" on.click={Nav.reload()}>"Leave"</button>
    </div>
  </dialog>
}
