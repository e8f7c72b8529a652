.zones { margin: 0; padding: 0 }
.zones > li { display: flex; flex-wrap: wrap; align-items: center; gap: 0.5rem 1rem; padding-block: 0.85rem; border-top: 1px solid var(--border) }

.zone-number {
  display: grid;
  place-content: center;
  width: 2.5rem;
  height: 2.5rem;
  border-radius: var(--radius);
  background: color-mix(in srgb, var(--primary) 20%, var(--card));
  font-size: 1.1rem;
  font-weight: 600;
}

.extent { display: grid; width: 8rem }
.edges { display: grid; grid-template-columns: auto 1fr; align-items: baseline; gap: 0 0.5rem; min-width: 9.5rem; margin: 0 }
.edges > * { margin: 0; font-weight: normal }
.story { display: grid; flex: 1 1 18rem; gap: 0.35rem }
.story > .row { gap: 0.4rem }
.common { padding: 0.1rem 0.6rem; border-radius: 1rem; background: color-mix(in srgb, var(--group) 22%, var(--card)) }

@media print {
  .zone-count { display: none }
}
