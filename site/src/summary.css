.summary { display: flex; flex: 1 1 14rem; flex-direction: row; align-items: start; gap: 0.875rem; min-width: 0 }
.summary > div { min-width: 0; overflow-wrap: anywhere }
.summary h3 { margin: 0; font: 600 1rem/1.4 var(--font-sans) }
.summary :global(p) { margin: 0; font-size: 0.875rem }
