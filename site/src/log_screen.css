.stats { margin-bottom: 1rem }
