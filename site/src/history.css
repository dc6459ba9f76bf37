.history { margin: 0.5rem 0 0 0.4rem; padding: 0; list-style: none }
li { position: relative; margin: 0; padding: 0 0 1.25rem 1.25rem; border-left: 2px solid var(--border) }
li:last-child { border-color: transparent }
li p { margin: 0 0 0.2rem }
.corrected, .what { overflow-wrap: anywhere }

li::before {
  content: "";
  position: absolute;
  top: 0.3rem;
  left: calc(-0.375rem - 1px);
  width: 0.75rem;
  height: 0.75rem;
  border-radius: 50%;
  background: var(--allowed);
}

li.by-customer::before { background: var(--disputed) }
