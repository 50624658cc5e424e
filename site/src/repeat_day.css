/* It may name three days, which is wider than a phone. */
button { height: auto; max-width: 100%; padding-block: 0.35rem; white-space: normal; text-align: start }
