.totals { align-items: start; break-inside: avoid }

@media print { .tools { display: none } }
