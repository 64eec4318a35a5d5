@import "stet/look";
@palette { color: #8a3c1c; gray: warm }

:root {
  --font-heading: "Iowan Old Style", Palatino, Georgia, serif;
  --ink: #2e1209;
  --paper: #fff4e0;
  --on-sand: var(--ink);
  --lifted: 0 2px 12px #4a1a0a55;
}

main.after-dark { --on-sand: var(--paper); }

dialog { background: var(--paper); color: var(--ink); }
html, body { height: 100%; overflow: hidden; background: #d99558; }
canvas { position: fixed; inset: 0; width: 100%; height: 100%; outline-offset: -3px; touch-action: none; }
main > .alert { position: fixed; inset: 0; width: fit-content; height: fit-content; margin: auto; }
.crosshairs { display: none; position: fixed; translate: -50% -50%; color: var(--paper); font-size: 1.75rem; filter: drop-shadow(0 0 1px var(--ink)) drop-shadow(0 0 1px var(--ink)); pointer-events: none; }
canvas:focus-visible + .crosshairs { display: flex; }
canvas.enlarged { touch-action: pinch-zoom; }
canvas.lift { cursor: grab; }
canvas.lift:active { cursor: grabbing; }
canvas.plant, canvas.shade { cursor: crosshair; }
