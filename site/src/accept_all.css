.accept-all { width: 34rem }
.accept-all .list { border-block: 1px solid var(--border) }

/* Only the list scrolls, so that the figures and the buttons stay in sight. */
@media screen {
  .accept-all[open] { display: flex; flex-direction: column }
  .accept-all .list { min-height: 4rem; overflow-y: auto }
}
