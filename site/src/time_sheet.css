.over { display: block; color: var(--demurrage); font-weight: 600 }
