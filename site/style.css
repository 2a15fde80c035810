@import "stet/look";

@palette { color: #12767c; gray: cool }

:root {
  --radius: 0.625rem;
  --font-size: 0.9375rem;
  --glass: color-mix(in srgb, #5aa5c8 34%, var(--background));
  --outline: #2c4250;
  --clear-plastic: #fbfeff;
  --fridge-lamp: #fffef6;
  --fridge-wall: #eaf5fa;
  --masking-tape: #fdf0c2;
}
@media screen and (prefers-color-scheme: dark) {
  :root {
    --outline: #8fa6b3;
    --clear-plastic: #dce8ee;
    --fridge-lamp: #26343b;
    --fridge-wall: #152027;
    --masking-tape: #3d3518;
  }
}

.with-aside { display: grid; grid-template-columns: minmax(0, 1fr) 20rem; gap: 1.5rem; align-items: start }
@media (max-width: 60rem) {
  .with-aside { grid-template-columns: minmax(0, 1fr) }
}
.reading-width { width: 100%; max-width: 54rem; margin-inline: auto }
.list > li > .row { flex: none; max-width: 100% }
.list > li > .summary + * { margin-inline-start: auto }
label [role=combobox] { width: 100% }
.alert { max-width: none; overflow-wrap: anywhere }
nav .badge { border-radius: 1rem; background: var(--masking-tape); color: var(--foreground); font-weight: 600 }
.top-aligned { flex-wrap: nowrap; align-items: start }

.sign-in { width: 100%; max-width: 24rem; margin-inline: auto }
.signed-out { visibility: hidden }
.sign-in-again { width: 26rem; border: 0; background: none; box-shadow: none }
.sign-in-again[open] { display: grid; gap: 1rem }
.sign-in-again > .row { order: -1 }
.sign-in-again::backdrop { background: var(--background) }
fieldset[name=code] { display: contents }
