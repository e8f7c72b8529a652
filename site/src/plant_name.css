.plant-name {
  display: grid;
  grid-template-columns: auto minmax(0, 1fr);
  align-items: center;
  column-gap: 0.6rem;
  line-height: 1.25;
  overflow-wrap: anywhere;
  text-align: start;
}

.plant-name::before { content: ""; width: 0.65rem; height: 0.65rem; border-radius: 50%; background: var(--group) }
.name { font-weight: 600 }
i { grid-column: 2; color: var(--muted-foreground); font-size: 0.85em }
