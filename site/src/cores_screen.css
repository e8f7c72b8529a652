.cores {
  display: grid;
  grid-template-columns: repeat(auto-fill, minmax(min(100%, 26rem), 1fr));
  gap: 1.25rem;
  padding: 0;
  list-style: none;
}

/* The heading's link covers its whole card. */
.cores > li { position: relative; display: grid; grid-template-columns: 5.5rem minmax(0, 1fr); gap: 1.5rem }
.cores > li:hover { border-color: var(--primary) }
.cores a { color: inherit; text-decoration: none }
.cores a::after { content: ""; position: absolute; inset: 0 }

.thumbnail { width: 100%; height: 13rem; border-radius: var(--radius); background: var(--mud) }
.cores .stack { align-content: start; overflow-wrap: anywhere }
dl { display: flex; flex-wrap: wrap; gap: 0.5rem 1.5rem; margin: 0 }
dt { color: var(--muted-foreground); font-size: 0.8rem }
dd { margin: 0; font-size: 1.6rem; font-weight: 600 }
.next { color: var(--notice) }
ol { display: grid; gap: 0.5rem }
