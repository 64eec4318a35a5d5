.readout, .key { position: fixed; left: 1.25rem; margin: 0; color: var(--on-sand); transition: color 2s; pointer-events: none; }

.readout { top: 1rem; }
h1 { font: italic 600 1.35rem/1.2 var(--font-heading); }
p { margin: 0; font-weight: 500; }
button { height: auto; margin-top: 0.3em; padding: 0.25em 0.7em; border: 0; border-radius: 1.2em; background: #b3122a; box-shadow: var(--lifted); color: white; font: inherit; font-weight: 700; white-space: normal; pointer-events: auto; }
button:hover { background: #8f0e22; }
.clock { font: 2.4rem/1.2 var(--font-heading); font-variant-numeric: lining-nums tabular-nums; }

/* These are the inks of picture/lines.stet. */
.key { bottom: 1rem; padding: 0; font-weight: 500; }
li { display: flex; align-items: center; gap: 0.5rem; margin: 0; }
li::before { content: ""; width: 1.6rem; border-top: 2px solid; }
.wandering::before { border-top: 3px dotted #732e24; }
.returning::before { color: #fff9ec; }
.detouring::before { color: #00827d; }
.searching::before { color: #4b35c4; }

/* These are the ink and the mark of picture/way.stet. */
.ahead::before, .faint::before { height: 1em; border: 0; }
.ahead::before {
  background: #c80d95;
  clip-path: polygon(0 43%, calc(100% - 0.3em) 43%, calc(100% - 0.65em) 20%, calc(100% - 0.55em) 10%, 100% 50%, calc(100% - 0.55em) 90%, calc(100% - 0.65em) 80%, calc(100% - 0.3em) 57%, 0 57%);
}
.faint::before { content: "!" / ""; background: radial-gradient(circle closest-side, #c80d95 90%, transparent); color: white; font: 700 0.9em/1.2em sans-serif; height: 1.2em; text-align: center; }

/* This is the dashed circle of picture/diagram.stet. */
.reach::before { height: 1.2em; border: 0; background: repeating-conic-gradient(#0d69e1 0 27deg, transparent 0 45deg); mask: radial-gradient(circle closest-side, transparent calc(100% - 2.5px), black calc(100% - 2px) calc(100% - 0.5px), transparent); }

@media (width < 60rem), (height < 32rem) {
  /* This leaves room for the card. */
  .readout { top: 0.6rem; left: 0.75rem; max-width: calc(100vw - 13.5rem); font-size: 0.75rem; }
  h1 { font-size: 0.9rem; }
  .clock { font-size: 1.6rem; }
  .key { position: static; display: flex; flex-wrap: wrap; justify-content: center; gap: 0 0.6rem; font-size: 0.7rem; }
  li { gap: 0.25rem; }
  li::before { width: 0.75rem; }
}

/* On a phone that's held sideways, the card reaches down beside the key. */
@media (height < 24rem) {
  .key { justify-self: start; justify-content: start; max-width: calc(100vw - 13.5rem); margin-left: 0.75rem; }
}
