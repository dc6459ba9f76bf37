.offer { width: 34rem }
