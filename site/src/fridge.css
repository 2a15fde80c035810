.fridge {
  --drawing-size: 4rem;
  --casing: color-mix(in srgb, #35a7a0 42%, var(--background));
  display: grid;
  grid-template-columns: minmax(0, 1fr) 10.5rem;
  gap: 0.375rem;
}
.cabinet {
  display: flex;
  flex-direction: column;
  border: 0.625rem solid var(--casing);
  border-radius: 2rem 0.75rem 0.75rem 1.25rem;
  background: radial-gradient(120% 70% at 50% 0, var(--fridge-lamp), var(--fridge-wall));
}
.hinged { border-radius: 0.75rem 2rem 1.25rem 0.75rem }

.shelf { flex: auto; overflow: clip }
.shelf h2 {
  margin: 0.625rem 0.875rem 0;
  color: var(--muted-foreground);
  font: 600 0.6875rem var(--font-sans);
  letter-spacing: 0.08em;
  text-transform: uppercase;
}
.shelf ul {
  display: grid;
  grid-template-columns: repeat(auto-fill, minmax(6.25rem, 1fr));
  min-height: 5.75rem;
  margin: 0;
  padding: 0 0.375rem;
  list-style: none;
}
.shelf-drawer { margin: 0.5rem; border: 2px solid var(--glass); border-radius: 0.375rem 0.375rem 1rem 1rem }

/* A pane of glass runs under every row of containers, and across an empty shelf too. */
.shelf ul, .shelf li { position: relative }
.shelf ul::before, .shelf li::before {
  content: "";
  position: absolute;
  inset: calc(var(--drawing-size) + 0.25rem) -100vw auto;
  height: 0.3125rem;
  background: var(--glass);
  pointer-events: none;
}

.tile { position: relative; display: flex; flex-direction: column; align-items: center; gap: 0.625rem; width: 100%; padding: 0.25rem }
.tile :global(.drawing) { transition: translate 120ms }
.tile:hover :global(.drawing) { translate: 0 -0.25rem }
.tile :global(.badge) { margin-top: -0.625rem; rotate: -3deg; font-size: 0.75rem; font-weight: 600; box-shadow: 0 1px 2px #0004 }
.tape {
  display: grid;
  max-width: 100%;
  padding: 0.1875rem 0.4375rem;
  border-radius: 0.1875rem;
  background: var(--card);
  box-shadow: 0 1px 2px #0003;
  line-height: 1.2;
  text-align: center;
  white-space: normal;
  overflow-wrap: anywhere;
}
.mine .tape { background: var(--masking-tape) }
.food { font-size: 0.8125rem; font-weight: 600 }
.owner { overflow: hidden; color: var(--muted-foreground); font-size: 0.75rem; text-overflow: ellipsis; white-space: nowrap }

@media (max-width: 40rem) {
  .fridge { grid-template-columns: minmax(0, 1fr) }
  .cabinet { border-width: 0.375rem; border-radius: 1.25rem }
}
