button { min-height: 2.75rem }
