.gown {
  display: grid;
  grid-template-columns: min(10rem, 30%) 1fr;
  gap: 1.5rem;
  align-items: center;
  max-width: 44rem;
  color: inherit;
  text-decoration: none;
  --gap: .6rem;
}

.gown:hover { border-color: var(--primary) }
.gown h2 { font-size: 1.8rem }
.gown p { margin: 0 }
.gown .wide-only { margin-top: .6rem }
