.workspace { display: grid; grid-template-columns: minmax(0, 1fr) 20rem; align-items: start; gap: 1.5rem }
@media (max-width: 60rem) { .workspace { grid-template-columns: minmax(0, 1fr) } }
