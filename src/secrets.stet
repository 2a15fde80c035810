// The only ways in which other modules can reach State's private tables. A User can't be forged, so
// a function that takes one can't be asked about anyone but the caller.
part of state

// ## Days away

fn State.calendar_of(self, person_id: Str) -> Calendar {
  // The rules and the code both rely on this, so only its claim would notice a mistake in it.
  claim result.closed == @closed_days
  claim every day: Date {
    result.away.has(day) == (@days_away.row(person_id)?.has(day) == true)
  }

  Calendar { away: @days_away.get(person_id) else Set(), closed: @closed_days }
}

pub fn State.own_calendar(self, user: User) -> Calendar { @calendar_of(user.id) }

pub fn State.set_away(edit self, user: User, days: [Date], is_away: Bool) {
  var away = @days_away.get(user.id) else Set()
  for day in days {
    if is_away { away.add(day) } else { away.swap_remove(day) }
  }

  @days_away.put(user.id, away)
}

// ## Countdowns

// This is none if the container isn't flagged.
fn State.countdown_of(self, container: Container) -> Countdown? {
  flag = try container.flag
  Countdown {
    flagged_on: @date_of(flag.raised_at),
    length: flag.length,
    calendar: @calendar_of(container.owner_id),
  }
}

pub fn State.progress_of(self, container: Container, today: Date) -> Progress? {
  @countdown_of(container)?.progress(today)
}

// Whether the container is in the fridge with a countdown that has run out.
pub fn State.is_due(self, container: Container, today: Date) -> Bool {
  claim result
    == (container.exit is none
      and container.flag is some(flag)
      and Countdown {
        flagged_on: @date_of(flag.raised_at),
        length: flag.length,
        calendar: @calendar_of(container.owner_id),
      }.has_run_out(today))

  container.exit is none and @countdown_of(container)?.has_run_out(today) == true
}

pub fn State.all_due(self, today: Date) -> List<Listed> {
  due = @containers.all().to_list().filter(((_, container)) => @is_due(container, today))
  due.map(((id, container)) => Listed { id, renewed_on: container.renewed_on })
}

// ## Who flagged what
// Nothing here returns a flagger's id.

pub fn State.is_flagger(self, user: User, container_id: Str) -> Bool {
  @flaggers.get(container_id) == user.id
}

pub fn State.set_flagger(edit self, user: User, container_id: Str) {
  @flaggers.put(container_id, user.id)
}

pub fn State.forget_flagger(edit self, container_id: Str) { @flaggers.remove(container_id) }
