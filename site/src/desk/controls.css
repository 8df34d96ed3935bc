.controls { display: flex; flex-flow: row wrap; align-items: center; gap: 0.2rem; margin: 0; padding: 0; border: 0; }

/* On a phone, these two go on to the next row together. */
.cranks { display: flex; gap: inherit; }
