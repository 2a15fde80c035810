.shapes { display: grid; grid-template-columns: repeat(6, minmax(0, 1fr)); gap: 0.375rem; --drawing-size: 2.5rem }
.colors { display: flex; flex-wrap: wrap; gap: 0.5rem }

/* Each choice is a radio button, which lies unseen over its picture. */
.choice {
  position: relative;
  display: flex;
  flex-direction: column;
  align-items: center;
  gap: 0.25rem;
  padding: 0.5rem 0;
  border: 1px solid var(--border);
  border-radius: var(--radius);
  font-size: 0.8125rem;
}
.choice input { position: absolute; inset: 0; width: 100%; height: 100%; margin: 0; opacity: 0; cursor: pointer }
.choice:has(:checked) { box-shadow: 0 0 0 2px var(--card), 0 0 0 4px var(--primary) }
.choice:has(:focus-visible) { outline: 2px solid var(--foreground); outline-offset: 4px }
.swatch { width: 2rem; height: 2rem; border-color: var(--input); border-radius: 50% }
