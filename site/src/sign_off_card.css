/* Once no period is open, signing is the next thing to do, so the card goes first. */
.ready { order: -1 }
