.contract { break-inside: avoid }
dl { display: flex; flex-wrap: wrap; gap: 0.6rem 2.5rem; margin: 0 }
dl > div { display: block }
dd { margin: 0 }
