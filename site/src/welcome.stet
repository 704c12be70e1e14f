// What a visitor sees, at any address.
import ./sign_in { SignInForm }

pub view Welcome() {
  <main class="welcome">
    <section>
      <p class="eyebrow">"The club's technical desk"</p>
      <h1>"Right for Your Chassis Number"</h1>
      <p class="lead">
        "Factories changed parts in mid-production, and owners have been swapping engines ever since. Get advice that holds for the car that's really in your garage."
      </p>
      <ol>
        <li>"Record your chassis, engine and axle numbers."</li>
        <li>"Ask about ignition, brakes or anything else."</li>
        <li>"An expert sends an answer that fits those numbers."</li>
      </ol>
      <p>"Only you and the experts see your full numbers."</p>
    </section>
    <div><SignInForm/></div>
  </main>
}
