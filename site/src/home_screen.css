.row-link { font-weight: 600 }
.port { display: block }
.strip { --counted-height: 1rem; width: 10rem }
