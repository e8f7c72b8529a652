#pad { outline: none }
.keys-off { display: none; color: var(--notice) }

@media (min-width: 48rem) {
  :global(form:has(input:not([type=checkbox]):focus)) .keys-on { display: none }
  :global(form:has(input:not([type=checkbox]):focus)) .keys-off { display: block }
}
