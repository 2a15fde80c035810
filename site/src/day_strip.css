.day-strip { display: flex; flex-wrap: wrap; gap: 0.75rem 0.375rem; margin: 0.25rem 0 0; padding: 0; list-style: none }
li {
  position: relative;
  display: grid;
  min-width: 4.75rem;
  margin: 0;
  padding: 0.625rem 0.625rem 0.5rem;
  border: 1px dashed var(--input);
  border-radius: var(--radius);
  color: var(--muted-foreground);
  line-height: 1.3;
  text-align: center;
}
li small { color: inherit }
.counts { border: 1px solid transparent; background: var(--masking-tape); color: var(--foreground) }
.counts.over { background: var(--muted); color: var(--muted-foreground) }
.counts.over strong { text-decoration: line-through }
li[aria-current] { border: 1px solid var(--foreground); box-shadow: 0 0 0 1px var(--foreground) }
.today {
  position: absolute;
  top: -0.5625rem;
  left: 50%;
  translate: -50%;
  padding: 0 0.4375rem;
  border-radius: 1rem;
  background: var(--foreground);
  color: var(--background);
  font-size: 0.6875rem;
  font-weight: 600;
}
