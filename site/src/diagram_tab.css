.suggestion {
  display: flex;
  flex-wrap: wrap;
  align-items: center;
  gap: 0.75rem 1rem;
  padding: 0.8rem 1.25rem;
  border: 1px solid color-mix(in srgb, var(--notice) 30%, var(--card));
  border-radius: var(--radius);
  background: color-mix(in srgb, var(--notice) 8%, var(--card));
}

.suggestion > div { flex: 1 1 16rem }
.suggestion > :global(svg) { width: 1.75rem; height: 1.75rem; color: var(--notice) }
.suggestion h2 { font-size: 1.2rem }
.suggestion .button { border: 1px solid var(--notice); background: var(--card); color: var(--notice) }

.with-aside { margin-top: 1rem }
.alert { max-width: none }

.controls { display: flex; flex-wrap: wrap; align-items: center; justify-content: space-between; gap: 0.5rem 1rem }

@media print {
  .controls { display: none }
}
