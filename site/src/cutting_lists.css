.work { display: inline-grid; font-variant-numeric: tabular-nums }
.gown { display: grid }
