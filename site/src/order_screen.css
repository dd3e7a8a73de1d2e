.masthead { display: grid; grid-template-columns: 5.5rem 1fr; gap: 1.25rem; align-items: center }
.sheet { display: grid; grid-template-columns: minmax(0, 1fr); gap: 1.25rem; align-items: start }
.progress { grid-column: 1 / -1 }

@media (min-width: 60rem) {
  .masthead { grid-template-columns: 5.5rem 1fr 28rem }
  .progress { grid-column: auto }
  .sheet { grid-template-columns: minmax(0, 1fr) 21rem }
}
