.gauge { margin-top: .6rem }
.gauge small { display: flex; justify-content: space-between; margin-top: .2rem }
svg { display: block; width: calc(100% - 10px); height: 14px; margin-inline: 5px; overflow: visible }
.track, .used { stroke-width: 5 }
.track { stroke: var(--border); stroke-linecap: round }
.used { stroke: var(--primary-text) }
.tick { stroke: var(--muted-foreground); stroke-width: 1.5 }
circle { fill: var(--primary-text) }
