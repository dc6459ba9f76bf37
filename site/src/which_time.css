.which-time { grid-column: 1 / -1 }
.which-time label { flex-basis: auto }
