.report { flex: 1 1 22rem; line-height: 1.35; }
p { margin: 0; }
.outlook { color: var(--paper); font: 1.08rem/1.3 var(--font-heading); }
.outlook.good { color: #7df0ab; }
.advice { color: #a49cb6; font-size: 0.8rem; }
.advice.hint { color: #7df0ab; font-weight: 600; }

/* The notice lies over the forecast, with room for two lines, so that nothing moves as it comes and goes. */
.headline { position: relative; display: grid; align-content: center; min-height: 2rem; }

/* In a wide window the advice runs on under the controls, so that the longest hint takes one line. */
@media (min-width: 60rem) {
  .report { display: contents; }
  .headline { flex: 1 1 22rem; }
  .advice { flex-basis: 100%; order: 1; }
}
