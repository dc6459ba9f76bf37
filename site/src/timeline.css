.timeline { --names: 15rem; print-color-adjust: exact; break-inside: avoid }
.lanes { position: relative; padding-top: 1.6rem }

.axis { position: absolute; inset: 0 0 0 var(--names); overflow: hidden; pointer-events: none }

.axis span {
  position: absolute;
  inset-block: 0;
  padding-left: 0.35rem;
  border-left: 1px solid var(--border);
  color: var(--muted-foreground);
  font-size: 0.75rem;
  white-space: nowrap;
}

.lane { display: grid; grid-template-columns: var(--names) minmax(0, 1fr); color: inherit }
div.lane { margin-bottom: 0.5rem }
div.lane.days-off { margin-bottom: 0 }
a.lane, .days-off { border-top: 1px solid color-mix(in srgb, var(--border) 55%, transparent); text-decoration: none }
a.lane:nth-child(n + 41) { content-visibility: auto; contain-intrinsic-height: auto 2.1rem }
a.lane:hover { background: var(--muted) }
.name { display: flex; align-items: center; justify-content: space-between; gap: 0.5rem; padding-right: 1rem }
.name small { color: var(--muted-foreground); font-variant-numeric: tabular-nums }
.name :global(svg) { color: var(--settled) }
.track { position: relative; display: block; min-height: 2.1rem }

/* After a correction, an offer that was countered may reach outside the stay. */
a .track { overflow: hidden }

/* The area of the bands is the time that counts. */
.counted { position: relative; height: var(--counted-height, 3.5rem) }
.band { background: var(--allowed) }
.band.over { background: var(--demurrage) }
.counted .band { position: absolute; bottom: 0; height: 100% }
.counted .by_half { height: 50% }
.counted .not_at_all { height: 2px }

.bar {
  border: 1px solid var(--disputed);
  border-radius: 4px;
  background: color-mix(in srgb, var(--disputed) 35%, var(--card));
}

.bar.settled { border-color: var(--settled); background: var(--settled); color: var(--card) }
.bar.replaced { border-style: dashed; background: none; color: transparent }
.bar.marked { border-bottom: 4px solid var(--demurrage) }

.bar.excepted {
  border-color: var(--muted-foreground);
  background: repeating-linear-gradient(135deg, var(--muted-foreground) 0 1px, var(--muted) 1px 5px);
}

.track .bar {
  position: absolute;
  inset-block: 0.42rem;
  display: grid;
  place-content: center;
  min-width: 4px;
  overflow: hidden;
  font-size: 0.8rem;
  font-weight: 600;
}

.track .bar.replaced { inset-block: 0.2rem }

.selectable { cursor: crosshair; touch-action: pan-y; user-select: none }

.selection {
  position: absolute;
  inset-block: -3px;
  border: 2px solid var(--foreground);
  border-radius: 4px;
  background: color-mix(in srgb, var(--card) 55%, transparent);
}

.readout {
  position: absolute;
  bottom: calc(100% + 5px);
  left: 50%;
  translate: -50%;
  padding: 0.1rem 0.5rem;
  border-radius: 4px;
  background: var(--foreground);
  color: var(--background);
  font-size: 0.8rem;
  white-space: nowrap;
}

.legend { gap: 0.3rem 1rem; color: var(--muted-foreground); font-size: 0.8rem }
.legend span { display: inline-flex; align-items: center; gap: 0.35rem }
.legend i { width: 0.8rem; height: 0.8rem; border-radius: 3px }

@media screen and (max-width: 44rem) {
  .timeline { --names: 0rem }
  .lane { grid-template-columns: minmax(0, 1fr) }
  .name { position: relative; padding: 0.25rem 0 0; font-size: 0.85rem }
  .axis span:nth-child(even), .axis span:last-child:not(:first-child) { color: transparent }
}

@media print { .legend .hint { display: none } }
