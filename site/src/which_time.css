.which-time { grid-column: 1 / -1 }
