.offer { width: 34rem }
.choices { display: flex; flex-flow: row wrap; gap: 0.5rem; margin: 0; padding: 0; border: 0 }

.choices label {
  flex: 1;
  padding: 0.6rem 0.75rem;
  border: 1px solid var(--border);
  border-radius: var(--radius);
  white-space: nowrap;
  cursor: pointer;
}

.choices label:has(:checked) { border-color: var(--primary); background: var(--accent) }
