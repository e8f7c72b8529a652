.progress { display: grid; gap: 0.5rem }
strong { font-size: 3rem; font-variant-numeric: tabular-nums; line-height: 1 }
progress { width: 100% }
