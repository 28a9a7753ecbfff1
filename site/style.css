@import "stet/look";

/* The build works out the page's colors from this one. `stet doc PAGE-PARTS.look` has the other settings, and the classes. */
@palette { color: #0b5c8a; gray: cool }

:root { --navy: #0b2a3f; --water: color-mix(in oklab, #2b9bd8 15%, var(--background)); --water-width: 5rem }
@media (width < 40rem) {
  :root { --water-width: 3rem }
}

.sign-in { width: 100%; max-width: 24rem; margin-inline: auto }
.signed-out { visibility: hidden }
.sign-in-again { width: 26rem; border: 0; background: none; box-shadow: none }
.sign-in-again[open] { display: grid; gap: 1rem }
.sign-in-again > .row { order: -1 }
.sign-in-again::backdrop { background: var(--background) }

footer > .apart { margin-inline-end: auto; color: var(--destructive) }
.field-pair { display: grid; grid-template-columns: 1fr 1fr; gap: 1rem; align-items: start }

/* The screens for someone who isn't signed in. */
.porch {
  display: grid;
  grid-template-columns: min(24rem, 100%);
  place-content: center;
  gap: 1.25rem;
  min-height: 100dvh;
  padding: 1.5rem;
  background: linear-gradient(var(--background) 35%, color-mix(in oklab, var(--primary) 30%, var(--background)));
}
.porch-title { display: grid; justify-items: center; gap: 0.25rem; text-align: center }
.porch-title svg { width: 2.75rem; height: 2.75rem; color: var(--primary-text) }
.porch-title strong { font-size: 1.75rem }
.porch-title p { color: var(--muted-foreground) }

/* A list of radio buttons, each with a line about what it is. */
.choices { display: grid; gap: 0.5rem; max-height: 40dvh; overflow-y: auto }
.choices:empty { display: none }
.choices label {
  display: flex;
  align-items: center;
  gap: 0.75rem;
  padding: 0.5rem 0.75rem;
  border: 1px solid var(--border);
  border-radius: var(--radius);
  cursor: pointer;
}
.choices label:has(:checked) { border-color: var(--primary); background: var(--selected) }
.choices label > span:first-of-type { flex: 1 }
.choices small { display: block; color: var(--muted-foreground) }

@media screen {
  .shell > header { --accent: #ffffff24; --secondary: #ffffff24; --muted-foreground: #b4c8d6; background: var(--navy); color: #f1f6fa }
}

.flow section { border-top: 1px solid var(--border) }
.stats { margin-block-end: 1rem }
h1 .badge { letter-spacing: normal; vertical-align: middle }

@media (width < 40rem) {
  .shell > header > nav { background: var(--navy) }
  .stats dd:first-of-type { font-size: 1.35rem }
}
