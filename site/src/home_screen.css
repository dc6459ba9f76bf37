.row-link { font-weight: 600 }
.port { display: block }
.strip { --counted-height: 1rem; width: 10rem }
.amount { white-space: nowrap }

/* The small timeline and long names give way, so that the amounts needn't be scrolled to. */
.card :global(td.wrap) { min-width: 7rem; overflow-wrap: anywhere }

@media (max-width: 68rem) {
  .card :global(:is([aria-label="Time counted"], [data-label="Time counted"])) { display: none }
}
