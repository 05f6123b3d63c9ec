.closed { margin: 0 }
