ol { margin-block-end: 0; padding: 0; list-style: none }
li { position: relative; display: grid; gap: .15rem; margin: 0 .3rem; padding: 0 0 1rem; padding-inline-start: 1.1rem; border-inline-start: 1px solid var(--border) }
li:last-child { padding-bottom: 0; border-color: transparent }
li p { margin: 0 }
small { overflow-wrap: anywhere }

li::before {
  content: "";
  position: absolute;
  top: .45rem;
  inset-inline-start: -5px;
  width: 9px;
  height: 9px;
  border-radius: 50%;
  background: var(--primary);
}
