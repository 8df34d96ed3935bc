.receipt {
  position: absolute;
  inset: 0.4rem 0 auto;
  display: grid;
  gap: 0.7rem;
  width: min(22rem, 92%);
  margin-inline: auto;
  padding: 1.1rem 1.3rem 1.7rem;
  background: var(--paper);
  color: #2a2015;
  font-family: "Courier New", monospace;
  rotate: -1.5deg;
  /* This tears the bottom edge into a zigzag. */
  mask: conic-gradient(from -45deg at bottom, #0000, #000 1deg 89deg, #0000 90deg) 50% / 16px 100%;
}

h2 { margin: 0; font: 700 1rem "Courier New", monospace; text-align: center; text-transform: uppercase; }
dl { display: block; margin: 0; }
dl > div { display: flex; justify-content: space-between; }
dt, dd, p { margin: 0; color: inherit; font: inherit; }
p { font-size: 0.85rem; text-align: center; }
.total { margin-top: 0.3rem; padding-top: 0.3rem; border-top: 1px dashed; font-weight: 700; }
button { font-family: var(--font-sans); }

@media (prefers-reduced-motion: no-preference) {
  .receipt { animation: print 0.9s steps(7); }
}

@keyframes print { from { clip-path: inset(0 0 100%); } to { clip-path: inset(0); } }
