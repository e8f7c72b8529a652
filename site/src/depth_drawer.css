.drawer { width: min(32rem, 100vw); max-width: none }
.stack { grid-template-columns: minmax(0, 1fr) }
