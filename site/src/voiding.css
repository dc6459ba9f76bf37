.voided span { min-width: 0; overflow-wrap: anywhere }
