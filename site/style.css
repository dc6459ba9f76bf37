@import "stet/look";

/* Aegean blue on warm paper. The build works out the rest of the look from this. */
@palette { color: #14508c; gray: warm }

:root {
  --font-heading: "Iowan Old Style", Charter, Georgia, serif;
  --navy: #0e2a47;
  --allowed: light-dark(#3f7fbf, #5b9bd9);
  --demurrage: light-dark(#c8502f, #e8795a);
  --settled: light-dark(#1f7a5c, #4cbb95);
  --disputed: light-dark(#b87a00, #e5ad3c);
}

@media screen {
  html, body { background: light-dark(#f8f6f1, #131210) }
  .shell > header, .shell > header nav { background: var(--navy) }
  .shell > header nav a { color: #dbe6f3 }
  .shell > header nav a[aria-current] { background: #ffffff1f }
}

@media print { .shell > header { display: none } }

main > .alert, main > form.card { max-width: none }
main > .stats { margin-bottom: 1.5rem }
main > .alert + .stats { margin-top: 1.5rem }

/* The look's equal columns are too narrow for a large amount. Here each is as wide as its figure needs. */
.stats { display: flex; flex-wrap: wrap }
.stats > div { flex: 1 1 9rem }
@media screen and (max-width: 34rem) { .stats dt + dd { font-size: 1.6rem } }

[role=tabpanel] { padding-top: 1rem }

/* A data table paints its rows in the page's color, unless it's told the card's. */
.card { --background: var(--card) }

/* A notice that stays may be long, and mustn't cover the phone's nav, which is at the bottom. */
.toasts > * { align-items: start; max-height: 40dvh; overflow-y: auto; overflow-wrap: anywhere }
@media (max-width: 48rem) { .toasts { --toasts-inset: auto 1rem 4.5rem auto } }

hgroup { min-width: 0; overflow-wrap: anywhere }

/* What someone wrote with an offer. */
.note { margin-top: 0.3rem; color: var(--muted-foreground); white-space: pre-line; overflow-wrap: anywhere }

/* The notice about an offer's minutes that take nothing off. */
.idle { margin-top: 0.3rem; padding-left: 0.5rem; border-left: 3px solid var(--demurrage); font-size: 0.85rem }

.sign-in { width: 100%; max-width: 24rem; margin-inline: auto; border-top: 4px solid var(--primary) }
main > .sign-in { margin-top: 10vh }
.sign-in h1 { display: flex; align-items: center; gap: 0.5rem; color: var(--primary-text) }
.signed-out { visibility: hidden }
.sign-in-again { width: 26rem; border: 0; background: none; box-shadow: none }
.sign-in-again[open] { display: grid; gap: 1rem }
.sign-in-again > .row { order: -1 }
.sign-in-again::backdrop { background: var(--background) }
fieldset[name=code] { display: contents }

/* Fields two to a row, where there's room. */
.pairs { display: grid; grid-template-columns: repeat(2, minmax(0, 1fr)); gap: 1rem }
.pairs input:not([type=radio]) { width: 100% }
@media (max-width: 34rem) { .pairs { grid-template-columns: minmax(0, 1fr) } }

/* Radio buttons, each in a box. */
.choices { display: flex; flex-flow: row wrap; gap: 0.5rem; margin: 0; padding: 0; border: 0 }

.choices label {
  flex: 1;
  padding: 0.6rem 0.75rem;
  border: 1px solid var(--border);
  border-radius: var(--radius);
  white-space: nowrap;
  cursor: pointer;
}

.choices label:has(:checked) { border-color: var(--primary); background: var(--accent) }

/* A person's name over their address. */
.who { flex: 1; min-width: 0; overflow-wrap: anywhere }
