.tiles {
  display: grid;
  grid-template-columns: repeat(auto-fill, minmax(min(100%, 17rem), 1fr));
  gap: 0.6rem;
  margin: 0 0 0.5rem;
  padding: 0;
}

li {
  display: grid;
  grid-template-columns: minmax(0, 1fr) 5.25rem;
  align-items: center;
  padding-inline-end: 0.75rem;
  border: 1px solid var(--border);
  border-radius: var(--radius);
  background: var(--card);
}

li.latest { border-color: var(--primary); box-shadow: 0 0 0 1px var(--primary) }
li > :global(.field-error) { grid-column: 1 / -1; padding: 0 0.9rem 0.6rem }

button {
  display: flex;
  align-items: center;
  justify-content: space-between;
  gap: 0.5rem;
  min-height: 4.25rem;
  padding: 0.5rem 0.9rem;
  touch-action: manipulation;
  user-select: none;
}

input { width: 100%; font-size: 1.25rem; font-variant-numeric: tabular-nums; text-align: end }
.badge { flex: none; margin-inline-start: auto }
