footer { position: fixed; inset: auto 0 0.9rem; display: grid; justify-items: center; gap: 0.35rem; pointer-events: none; }
.buttons { display: flex; gap: 2px; padding: 4px; border-radius: 2rem; background: var(--paper); box-shadow: var(--lifted); pointer-events: auto; }
button { padding-inline: 0.75rem; border-radius: 2rem; color: var(--ink); }
button[aria-pressed="true"] { background: var(--ink); color: var(--paper); }

/* The hint has a solid ground, so that no track crosses its words. */
p { margin: 0 0.5rem; padding: 0.1em 0.7em; border-radius: 0.8em; background: var(--paper); color: var(--ink); font: italic 1.05rem var(--font-heading); text-align: center; pointer-events: auto; touch-action: pinch-zoom; user-select: none; }

@media (width < 36rem), (width < 44rem) and (height < 26rem) {
  p { font-size: 0.8rem; }
  button { padding-inline: 0.6rem; }
  button[aria-pressed="false"] span { display: none; }
}

@media (width < 23rem) {
  button { padding-inline: 0.45rem; }
}

/* On a phone that's held sideways, a carried ant's card reaches down beside the buttons. */
@media (height < 26rem) and (width >= 35rem) {
  footer { right: 12.75rem; }
}
