dl { display: block; margin: 0 }
dl > div { display: flex; align-items: baseline; justify-content: space-between; gap: 1rem; padding-block: 0.3rem }
dd { margin: 0; white-space: nowrap }
.subtotal { margin-top: 0.2rem; border-top: 1px solid var(--border); font-weight: 600 }
.subtotal dt { color: inherit; font: inherit }
.total { border-top: 2px solid var(--foreground); padding-block: 0.5rem 0; font-size: 1.1rem }
