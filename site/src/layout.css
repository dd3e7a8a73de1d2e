.name { max-width: 10rem; overflow: hidden; text-overflow: ellipsis; white-space: nowrap }

/* An admin's five links leave a tablet's bar no room for a name, or for their icons. */
@media (width < 72rem) {
  .name { display: none }
}

@media (48rem < width < 60rem) {
  nav :global(svg) { display: none }
}
