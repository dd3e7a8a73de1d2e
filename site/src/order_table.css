.work { display: inline-grid; font-variant-numeric: tabular-nums }
a.row-link { color: var(--primary-text); font-weight: 600 }
