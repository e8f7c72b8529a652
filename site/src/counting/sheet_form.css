.pair { display: grid; grid-template-columns: 1fr 1fr; gap: 1rem; align-items: start }
#pad { outline: none }

.keys-off { display: none; color: var(--notice) }

@media (hover: hover) {
  form:has(:global(input:focus)) .keys-on { display: none }
  form:has(:global(input:focus)) .keys-off { display: block }
}

@media (min-width: 60rem) {
  .details { position: sticky; top: 4.5rem; order: 1 }
}
