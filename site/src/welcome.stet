// What a visitor sees above the sign-in form.
import ./drawing { Drawing }

pub view Welcome() {
  <div class="welcome">
    <div class="welcome-shelf" aria-hidden="true">
      <Drawing shape={:carton} color={:blue}/>
      <Drawing shape={:tub} color={:orange}/>
      <Drawing shape={:jar} color={:green}/>
      <Drawing shape={:bag} color={:brown}/>
      <Drawing shape={:bottle} color={:red}/>
    </div>
    <h1>"Fair Fridge"</h1>
    <p class="muted">
      "Nothing gets thrown out until its owner has had enough days at work to rescue it."
    </p>
  </div>
}
