.about, .chart { display: grid; gap: 1rem 1.5rem; align-items: start; --sketch-height: 15rem }
.size, .limit { display: grid; gap: .35rem; align-items: baseline }
.size { grid-template-columns: repeat(4, minmax(0, 1fr)) 2.25rem }
.size button { align-self: start }
.limit { grid-template-columns: 3.5rem repeat(2, minmax(0, 1fr)) }
.headings { color: var(--muted-foreground); font-size: .85rem }
.chart .stack { --gap: .6rem }

/* The narrow padding leaves a phone room for 250.0, even in a wide font. */
.chart input { width: 100%; padding-inline: .4rem }

@media (min-width: 50rem) {
  .about { grid-template-columns: 13rem 1fr }
  .size { grid-template-columns: minmax(0, 2fr) repeat(3, minmax(0, 1fr)) 2.25rem }
}

@media (min-width: 60rem) {
  .chart { grid-template-columns: 3fr 2fr }
}
