.points { display: grid; grid-template-columns: repeat(auto-fit, minmax(10rem, 1fr)); gap: .75rem }
.point { display: grid; align-content: start; gap: .15rem; padding: .9rem 1rem; border-radius: var(--radius); background: var(--background) }
.girth { margin-bottom: .3rem; font: 1.75rem/1.1 var(--font-heading) }
.change { color: var(--primary-text) }

.gauge { margin-top: .6rem }
.gauge small { display: flex; justify-content: space-between; margin-top: .2rem }
svg { display: block; width: calc(100% - 10px); height: 14px; margin-inline: 5px; overflow: visible }
.track, .used { stroke-width: 5 }
.track { stroke: var(--border); stroke-linecap: round }
.used { stroke: var(--primary-text) }
.tick { stroke: var(--muted-foreground); stroke-width: 1.5 }
circle { fill: var(--primary-text) }
