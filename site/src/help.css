.relays { display: grid; gap: 0.4rem; padding: 0; list-style: none; }
.relays li { display: flex; align-items: center; gap: 0.7rem; margin: 0; }
.relays svg { flex: none; width: 2.75rem; height: 2.75rem; }
h2 { outline: none; }
