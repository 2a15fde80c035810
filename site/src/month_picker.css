.month h2 { margin: 0 }
.days { display: grid; grid-template-columns: repeat(7, minmax(0, 1fr)); gap: 0.25rem; margin-top: 0.75rem }
.weekday { color: var(--muted-foreground); font-size: 0.8125rem; text-align: center }
.day {
  display: grid;
  place-content: center;
  height: 3.5rem;
  border: 1px solid var(--border);
  border-radius: var(--radius);
  line-height: 1.2;
  text-align: center;
}
.day small { color: inherit; font-size: 0.6875rem }
.day:enabled:hover { border-color: var(--primary) }
.day[aria-current] { border: 2px solid var(--foreground); font-weight: 700 }
.day-weekend { border-color: transparent }
.day-closed { background: var(--masking-tape); opacity: 1 }
.day-away { border-color: transparent; background: var(--primary); color: var(--primary-foreground) }
