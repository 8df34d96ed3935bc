.stage { display: block; margin: 0; padding: 0; }
.underground { position: relative; }
.desk { display: flex; flex-wrap: wrap; align-items: center; gap: 0.4rem 1rem; padding: 0.45rem 0.5rem; }

@media (min-width: 60rem) {
  .desk { row-gap: 0; }
}
