.flagged-row { display: flex; align-items: center; gap: 0.625rem; width: 100%; --drawing-size: 2.25rem }
.flagged-row:hover strong { text-decoration: underline }
.words { display: grid; flex: 1; line-height: 1.3; overflow-wrap: anywhere }
ol { display: grid; gap: 0.5rem; margin: 0; padding-inline-start: 1.25rem; font-size: 0.875rem }
