@import "stet/look";

@palette { color: #f2b04e; gray: cool }

:root {
  --radius: 10px;
  --font-size: 14px;
  --font-heading: "Iowan Old Style", "Palatino Linotype", Palatino, Georgia, serif;
  --night: rgb(11 19 48 / 0.84);
  --snow: #eef2ff;
  --frost: #aebbe6;
  --lamp: #ffcf7d;
}

html, body { height: 100%; overflow: hidden; background: #16245a; }
main { color: var(--snow); user-select: none; }
canvas { position: fixed; inset: 0; width: 100%; height: 100%; touch-action: none; cursor: grab; }

.panel {
  position: fixed;
  padding: 0.8rem 1rem;
  border: 1px solid rgb(174 187 230 / 0.18);
  border-radius: 14px;
  background: var(--night);
}

.apology { top: 40%; left: 50%; translate: -50%; }

.toasts { --toasts-inset: auto auto 5rem 1rem; }
.toast { background: var(--night); color: var(--snow); }

/* Words on the map */

.labels { position: fixed; inset: 0; overflow: hidden; pointer-events: none; }

.label, .caption { position: absolute; translate: -50% -100%; white-space: nowrap; }
.label { display: grid; justify-items: center; gap: 2px; font: italic 13px/1.2 var(--font-heading); }
.label span { text-shadow: 0 1px 2px #0b1330, 0 0 6px #0b1330; }
.label.town span { padding: 2px 9px; border-radius: 1em; background: var(--night); font: 600 14px/1.3 var(--font-heading); }
.label small { padding: 1px 7px; border-radius: 1em; background: var(--lamp); color: #2b1a05; font: 600 11px/1.4 var(--font-sans); }

.caption { margin: 0; padding: 3px 10px; border-radius: 1em; background: var(--night); color: var(--lamp); }
.caption.refused { color: #ffa79c; }
