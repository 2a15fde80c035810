// How a colleague says that a reported container is theirs.
import icons { Icon }
import widgets/dialog
import ../../src/reports

pub view ClaimButton(id: Text, food: Text) {
  fn say_mine() {
    detail =
      "It's then listed as yours, and nobody can flag it for a week. That uses its one renewal."
    if await dialog.confirm("Claim {food}?", detail: detail, accept: "Claim it") {
      await Server.reports.say_mine(id)
    }
  }

  <button aria-label="That's mine: {food}" on.click={await say_mine()}>
    <Icon name={icons.hand}/>"That's mine"
  </button>
}
