// The cleaner's two lists.
import calls
import icons { Icon }
import ../../src/cards { Card, Item }
import ../../src/cleanouts { Line }
import ../../src/containers
import ./dates { short_date }
import ./standing { CountdownBadge }
import ./summary { Summary }

pub view ThrowOutList(list_id: Text, tasks: List<Line>) {
  <div class="card stack throw-out">
    <div class="row">
      <Icon name={icons.trash_2} class="danger"/>
      <h2>"Throw out"</h2>
      <span class="muted end">"{tasks.count(task => task.is_done)} of {tasks.size} done"</span>
    </div>
    if tasks.is_empty() {
      <p class="empty">"There's nothing to throw out. A wipe of the shelves will do."</p>
    } else {
      <p class="muted">
        "Press the button before you empty each one, in case its owner has just rescued it."
      </p>
      <ul class="list">
        for task in tasks {
          <TaskRow
            list_id={list_id}
            card={task.card}
            is_done={task.is_done}
            can_undo={task.can_undo}
          />
        }
      </ul>
    }
  </div>
}

view TaskRow(list_id: Text, card: Card, is_done: Bool, can_undo: Bool) {
  live decision = calls.deciding_on(Item { id: card.id, label: card.label })

  <li class.done={is_done}>
    <Summary label={card.label}>
      if card.countdown is some(countdown) {
        whose = card.owner else "Owner unknown. They"
        <p class="muted">"{whose} had until {short_date(countdown.last_day)}"</p>
      }
    </Summary>
    if is_done {
      <span class="badge"><Icon name={icons.check}/>"Thrown out"</span>
      if can_undo {
        <button
          class="ghost small"
          aria-label="Undo {card.label.food}"
          on.click={await Server.containers.put_back(card.id)}
        >
          "Undo"
        </button>
      }
    } else {
      <button
        class="danger"
        aria-label="Throw out {card.label.food}"
        on.click={await Server.cleanouts.throw_out(list_id, @decision.seen)}
      >
        "Throw out"
      </button>
    }
  </li>
}

pub view LeaveAloneList(containers: List<Line>) {
  <div class="card stack leave-alone">
    <div class="row">
      <Icon name={icons.shield_check} class="success"/>
      <h2>"Leave alone"</h2>
      <span class="muted end">{containers.size.with_noun("container", "containers")}</span>
    </div>
    <p class="muted">
      "Leave anything that isn't listed, too. Report it, so that its owner is warned."
    </p>
    <ul class="list">
      for spared in containers {
        <li>
          <Summary label={spared.card.label}>
            <p class="muted">
              if spared.card.owner is some(owner) { "Belongs to {owner}" } else { "Owner unknown" }
            </p>
          </Summary>
          <Reason spared={spared}/>
        </li>
      }
    </ul>
  </div>
}

view Reason(spared: Line) {
  if spared.verdict is :renewed_since {
    <span class="badge success">"Renewed since you began"</span>
  } else if spared.verdict is :ran_out_since {
    <span class="badge">"For the next list"</span>
  } else if spared.card.countdown is some(countdown) {
    <CountdownBadge countdown={countdown}/>
  } else if spared.card.is_renewed {
    <span class="badge success">"Renewed"</span>
  }
}
