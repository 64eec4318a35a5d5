@import "stet/look";
@palette { color: #f2b45a; gray: warm }

html, body { height: 100%; overflow: hidden; background: #d99558; }
canvas { position: fixed; inset: 0; width: 100%; height: 100%; touch-action: none; }
main > .alert { position: fixed; inset: 0; width: fit-content; height: fit-content; margin: auto; }
