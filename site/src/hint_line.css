.ask, .answer { margin: 0; font-size: 0.8125rem }

/* This is there even when it's empty, so that a screen reader announces what's put in it. */
.answer { grid-column: 1 / -1; margin-top: -0.3rem }

/* "Looking…" takes the room of one walker's hint, so that nothing moves when that comes. */
.hint { min-height: 2lh; margin-top: 0.3rem }

p { margin: 0; font-weight: 600 }
.offer { display: flex; align-items: baseline; justify-content: space-between; gap: 0.5rem }
.offer button { flex: none; font-size: inherit }
.promise { font-weight: 400 }
.blocked { text-align: end }
