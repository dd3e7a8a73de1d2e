.masthead { display: grid; grid-template-columns: 5.5rem 1fr; gap: 1.25rem; align-items: center }
.progress { grid-column: 1 / -1 }

@media (min-width: 60rem) {
  .masthead { grid-template-columns: 5.5rem 1fr 28rem }
  .progress { grid-column: auto }
  .with-aside { grid-template-rows: auto 1fr }
  aside { grid-row: span 2 }
}
