.bench { display: grid; grid-template-columns: minmax(0, 1fr); gap: 1.25rem; align-items: start }
.email { color: var(--foreground); overflow-wrap: anywhere }
input { font-size: 1.25rem }

@media (min-width: 60rem) {
  .bench { grid-template-columns: 22rem minmax(0, 1fr) }
}
