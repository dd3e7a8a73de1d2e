.steps { display: flex; margin: 0; padding: 0; list-style: none; font-size: .85rem }
li { position: relative; flex: 1; display: grid; justify-items: center; gap: .3rem; margin: 0; color: var(--muted-foreground) }
li.done, li[aria-current] { color: inherit }

/* The line from the step before. */
li + li::before {
  content: "";
  position: absolute;
  top: calc(.75rem - 1px);
  inset-inline: calc(-50% + 1rem) calc(50% + 1rem);
  border-top: 2px solid var(--border);
}

.dot { display: grid; place-items: center; width: 1.5rem; height: 1.5rem; border: 2px solid var(--border); border-radius: 50% }
li.done::before, li.done .dot, [aria-current] .dot { border-color: var(--primary) }
.done .dot { background: var(--primary); color: var(--primary-foreground) }
