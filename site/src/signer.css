.address { font-weight: normal; overflow-wrap: anywhere }
