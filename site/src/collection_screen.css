.gallery {
  display: grid;
  grid-template-columns: repeat(auto-fill, minmax(min(15rem, 42vw), 1fr));
  gap: 2rem 1.25rem;
  padding: 0;
  list-style: none;
}

li { margin: 0 }
li a { display: grid; gap: .2rem; color: inherit; text-decoration: none }
a:hover h2 { color: var(--primary-text) }
li h2 { margin: .6rem 0 0 }
li p { margin: 0 }
.retired :global(.sketch) { opacity: .5 }
