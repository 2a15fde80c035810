// Asks a possible owner about each report that they haven't answered.
import time { Date }
import widgets/dialog
import ../../src/answers { Question }
import ./claim_button { ClaimButton }
import ./dates { short_date }
import ./summary { Summary }

pub view Questions(questions: List<Question>, today: Date) {
  <div class="card stack">
    <h2>"Is this yours?"</h2>
    <p class="muted">
      "Nobody listed this food, so it will be thrown out unless someone claims it."
    </p>
    <ul class="list questions">
      for question in questions { <QuestionRow question={question} today={today}/> }
    </ul>
  </div>
}

view QuestionRow(question: Question, today: Date) {
  live food = question.label.food

  fn say_not_mine() {
    detail = "It will stop waiting for your days at work, and you can't undo that."
    if await dialog.confirm("{@food} isn't yours?", detail: detail, accept: "It isn't mine") {
      await Server.answers.say_not_mine(question.id)
    }
  }

  <li>
    <Summary label={question.label}>
      <p class="last-day">
        "Your last day {if question.last_day < today { "was" } else { "is" }} {short_date(question.last_day)}."
      </p>
    </Summary>
    <div class="row">
      <ClaimButton id={question.id} food={@food}/>
      <button aria-label="Not mine: {@food}" on.click={await say_not_mine()}>"Not mine"</button>
    </div>
  </li>
}
