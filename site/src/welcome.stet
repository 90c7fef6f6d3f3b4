// What a visitor sees in place of any screen that needs an account.
import router
import ./receipts { CategoryIcon }
import ./sign_in { SignInForm }

pub view Welcome() {
  <main class="welcome">
    <div class="pitch">
      <p class="wordmark">"Kitty"</p>
      <h1>"One purse, at the rates you really got."</h1>
      <p>
        "Pool your foreign cash, tick who shared each purchase, and go home knowing what you owe to the cent."
      </p>
      <SampleReceipt/>
    </div>
    <div class="stack">
      if router.segments().first() == "join" {
        <p class="alert primary sign-in">
          "You've been invited on a trip. Sign in or create an account to join it."
        </p>
      }
      <SignInForm/>
    </div>
  </main>
}

view SampleReceipt() {
  <section class="card" aria-label="An example">
    <div class="line">
      <span class="titled">
        <CategoryIcon category={:food}/>
        <span><strong>"Dinner in Kyoto"</strong><small>"Shared by four"</small></span>
      </span>
      <strong class="figure">"¥9,000"</strong>
    </div>
    <span class="bar">
      <span class="person-1" style.width="67%"></span>
      <span class="person-2" style.width="33%"></span>
    </span>
    <p class="line">
      <span class="dot person-1">"¥6,000 that Bo got at the airport"</span><span>"$48.00"</span>
    </p>
    <p class="line draw">
      <span class="dot person-2">"¥3,000 that Cy got from an ATM"</span><span>"$20.00"</span>
    </p>
    <p class="line total">"Cost at home" <strong>"$17.00 each"</strong></p>
  </section>
}
