.card {
  --gap: .7rem;
  border-color: color-mix(in oklab, var(--primary) 30%, var(--card));
  background: color-mix(in oklab, var(--primary) 6%, var(--card));
}

.terms p { margin: 0 }
.terms > :nth-child(3) { margin-block: .5rem 0 }
.row:not(:has(*)) { display: none }
@media print { .row { display: none } }
