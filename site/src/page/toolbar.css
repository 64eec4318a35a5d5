footer { position: fixed; inset: auto 0 0.9rem; display: grid; justify-items: center; gap: 0.35rem; pointer-events: none; }
.buttons { display: flex; gap: 2px; padding: 4px; border-radius: 2rem; background: var(--paper); box-shadow: var(--lifted); pointer-events: auto; }
button { padding-inline: 0.75rem; border-radius: 2rem; color: var(--ink); }
button[aria-pressed="true"] { background: var(--ink); color: var(--paper); }

p { margin: 0 0.5rem; color: var(--on-sand); font: italic 1.05rem var(--font-heading); text-align: center; text-shadow: var(--halo); }

@media (width < 36rem) {
  p { font-size: 0.8rem; }
  button { padding-inline: 0.6rem; }
  button[aria-pressed="false"] span { display: none; }
}
