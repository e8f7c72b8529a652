.plant-facts { display: flex; flex: 1; align-items: center; justify-content: space-between; gap: 1rem }
.plant-facts > .row { flex-wrap: nowrap; justify-content: end; white-space: nowrap }

@media (min-width: 48rem) {
  .plant-facts { display: grid; grid-template-columns: minmax(0, 1fr) 9rem 2rem 11rem }
}
