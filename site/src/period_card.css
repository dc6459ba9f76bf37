.period { --gap: 0.75rem; scroll-margin-top: 5rem }

/* With 200 periods, laying out those that are off the screen took a third of a second. */
.period:nth-child(n + 11) { content-visibility: auto; contain-intrinsic-height: auto 14rem }

.period.my-turn { border-inline-start: 3px solid var(--disputed) }
.period:target { outline: 2px solid var(--primary) }
.worth { color: var(--muted-foreground) }
.worth strong { color: var(--foreground); font-size: 1.15rem; font-variant-numeric: tabular-nums }
.pairs { gap: 0.5rem }

.position {
  display: grid;
  align-content: start;
  gap: 0.4rem;
  padding: 0.75rem;
  border: 1px dashed var(--border);
  border-radius: var(--radius);
}

.position.on-table { border-style: solid; background: var(--muted) }
.position small { overflow-wrap: anywhere }
.side { color: var(--muted-foreground); font-size: 0.8rem; font-weight: 600 }
.on-table .side { color: var(--primary-text) }
.terms { display: flex; flex-wrap: wrap; column-gap: 0.75rem }
.position .terms { flex-direction: column }
