aside {
  position: fixed;
  top: 1rem;
  right: 1rem;
  width: 15.5rem;
  padding: 0.5rem 0.9rem 0.7rem;
  border-radius: 0.8rem;
  background: color-mix(in srgb, var(--paper) 88%, transparent);
  box-shadow: var(--lifted);
  color: var(--ink);
  font-size: 0.85rem;
  touch-action: pinch-zoom;
  user-select: none;
}

header { display: flex; align-items: center; margin-right: -0.4rem; }
h2 { flex: 1; font: 600 1.3em var(--font-heading); }
button { color: inherit; }
p { margin: 0 0 0.4em; font: italic 1.1em var(--font-heading); }
dl { display: grid; grid-template-columns: auto 1fr; gap: 0; margin: 0; white-space: nowrap; }
dt { color: inherit; font: inherit; }
dd { margin: 0; font-variant-numeric: tabular-nums; text-align: right; }
small { display: block; margin-top: 0.4rem; color: inherit; line-height: 1.3; }

.error { margin-top: 0.6em; padding-top: 0.4em; border-top: 1px solid #e3c193; }
.outlook { display: block; margin-top: 0.2em; font-variant-numeric: tabular-nums; }
.grim { color: #b3122a; }
.put-back { width: 100%; height: auto; margin-top: 0.4em; padding-block: 0.35em; border: 1px solid #c99a5e; background: var(--paper); font: inherit; font-weight: 600; }
.put-back:hover { background: #f7e0ba; }
.too-hot { margin-top: 0.2em; font-style: italic; }

.body { --swatch: #cc1a30; }
.cost { --swatch: var(--ink); }
.spare, .gauge { --swatch: #e3c193; }
dt[class]::before { content: ""; display: inline-block; width: 0.6em; height: 0.6em; margin-right: 0.4em; background: var(--swatch); }
.gauge { display: flex; height: 0.6em; margin-top: 0.4em; overflow: hidden; border-radius: 1em; background: var(--swatch); }
.gauge div { flex: none; background: var(--swatch); }

@media (width < 60rem), (height < 32rem) {
  aside { top: 0.5rem; right: 0.5rem; width: 12rem; padding: 0.1rem 0.55rem 0.5rem; font-size: 0.68rem; }
  small { display: none; }
}
