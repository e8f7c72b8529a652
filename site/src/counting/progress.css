.progress { display: grid; gap: 0.5rem }
strong { font-size: 3rem; font-variant-numeric: tabular-nums; line-height: 1 }
progress { width: 100% }

/* This changes as a field is left, and mustn't move the Save button from under a click. */
small { min-height: 2lh }
