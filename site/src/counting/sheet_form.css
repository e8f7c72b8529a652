form { max-width: none }
[inert] { opacity: 0.6 }

/* A refusal goes at the top, since the form's end may be far below the Save button. */
form > :global(:is(.form-error, .field-error)) { grid-column: 1 / -1; order: -1; max-width: none }

.slide-fields { display: grid; grid-template-columns: 1fr 1fr; gap: 1rem; align-items: start }
.slide-fields > :global(:last-child) { grid-column: span 2 }

/* So that it leaves no gap while it has nothing to say. */
.autosave:not([hidden]) { display: contents }

@media (min-width: 60rem) {
  .slide-fields { grid-template-columns: repeat(4, 1fr) }
  .finish { position: sticky; top: 4.5rem }
}
