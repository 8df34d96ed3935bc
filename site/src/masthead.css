header { display: flex; flex-wrap: wrap; align-items: center; gap: 0 0.4rem; padding: 0.25rem 0.4rem; }
h1 { margin: 0 0.6rem 0 0; }
h1 svg { display: block; width: 14.5rem; filter: drop-shadow(0 0 5px #ffb02e55); }

.street-name { flex: 1; margin: 0; color: #a49cb6; font-size: 0.8rem; line-height: 1.25; }
.street-name strong { margin-right: 0.4em; color: var(--paper); font: 700 1.08rem var(--font-heading); }

.stops { gap: 0; border: 0; box-shadow: none; }
.stops :global([role="tab"]) { padding: 0.3rem; }
.stop { display: grid; place-items: center; width: 1.5rem; height: 1.5rem; border: 1.5px solid; border-radius: 50%; font-size: 0.75rem; line-height: 1; }
.stop.paid { border-color: #a87a1c; background: var(--coin); color: #3a2908; }

@media (max-width: 52rem) {
  h1 { flex: 1; }
  .street-name { flex-basis: 100%; order: 1; padding-block: 0.3rem; }
}
