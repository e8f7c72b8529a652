.cores {
  display: grid;
  grid-template-columns: repeat(auto-fill, minmax(min(100%, 26rem), 1fr));
  gap: 1.25rem;
  padding: 0;
  list-style: none;
}

/* The heading's link covers its whole card. */
.cores > li { position: relative }
.cores > li:hover { border-color: var(--primary) }
.cores a { color: inherit; text-decoration: none }
.cores a::after { content: ""; position: absolute; inset: 0 }
