/* The chart goes beside the table only where that cuts off none of its columns. */
.with-chart { display: grid; grid-template-columns: minmax(0, 1fr); gap: 2rem; align-items: start }

@media (min-width: 78rem) {
  .with-chart { grid-template-columns: minmax(50rem, 5fr) minmax(0, 3fr) }
}
