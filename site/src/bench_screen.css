section > header { display: flex; flex-wrap: wrap; align-items: center; justify-content: space-between; gap: .5rem }
input[type=search] { flex: 0 1 16rem; width: auto }
.offers { display: grid; gap: .5rem; padding: 0; list-style: none }
.offer, .mine { display: grid; gap: .75rem 1rem; align-items: center; padding: .75rem 1rem }
.mine { border-color: var(--primary) }
.others { column-gap: 1.5rem }
.others:empty { display: none }
.place { color: var(--muted-foreground); text-align: center; font-variant-numeric: tabular-nums }

@media (min-width: 48rem) {
  .offer, .mine { grid-template-columns: 2rem minmax(0, 4fr) minmax(0, 5fr) auto }
}
