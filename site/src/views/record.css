.record { display: grid; grid-template-columns: minmax(0, 2fr) minmax(0, 3fr); gap: 2rem; align-items: start }
header { display: flex; flex-wrap: wrap; align-items: start; gap: 0.5rem }
hgroup { flex: 1 1 14rem }

@media (width < 1300px) {
  .record { grid-template-columns: minmax(0, 1fr) }
}
