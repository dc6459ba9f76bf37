@import "stet/look";

/* The build works out the page's colors from this one. `stet doc PAGE-PARTS.look` has the other settings, and the classes. */
@palette { color: #14508c }

:root {
  --allowed: light-dark(#3f7fbf, #5b9bd9);
  --demurrage: light-dark(#c8502f, #e8795a);
  --settled: light-dark(#1f7a5c, #4cbb95);
  --disputed: light-dark(#b87a00, #e5ad3c);
}

/* What someone wrote with an offer. */
.note { margin-top: 0.3rem; color: var(--muted-foreground); white-space: pre-line; overflow-wrap: anywhere }

.sign-in { width: 100%; max-width: 24rem; margin-inline: auto }
.signed-out { visibility: hidden }
.sign-in-again { width: 26rem; border: 0; background: none; box-shadow: none }
.sign-in-again[open] { display: grid; gap: 1rem }
.sign-in-again > .row { order: -1 }
.sign-in-again::backdrop { background: var(--background) }
fieldset[name=code] { display: contents }

/* Fields two to a row, where there's room. */
.pairs { display: grid; grid-template-columns: repeat(2, minmax(0, 1fr)); gap: 1rem }
@media (max-width: 34rem) { .pairs { grid-template-columns: minmax(0, 1fr) } }

/* A person's name over their address. */
.who { flex: 1; min-width: 0; overflow-wrap: anywhere }
