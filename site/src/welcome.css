.welcome { display: grid; gap: 2rem 4rem; place-content: center; align-items: center; min-height: 100dvh; padding: 1.5rem }
.window { display: grid; grid-template-columns: repeat(3, 1fr); gap: .75rem; --radius: 10rem 10rem .6rem .6rem }
.name { font: italic 2.6rem/1.1 var(--font-heading) }

@media (min-width: 56rem) {
  .welcome { grid-template-columns: minmax(0, 36rem) 22rem }
}
