@import "stet/look";

@palette { color: #f2b04e; gray: cool }

:root {
  --radius: 10px;
  --font-size: 14px;
  --font-heading: "Iowan Old Style", "Palatino Linotype", Palatino, Georgia, serif;
  --night: rgb(11 19 48 / 0.93);
  --snow: #eef2ff;
  --frost: #aebbe6;
  --lamp: #ffcf7d;
  --held: #ff9df5;
}

html, body { height: 100%; overflow: hidden; background: #16245a; }

main {
  --background: #0b1330;
  --card: #1a2650;
  --popover: #111b40;
  --muted: #1a2650;
  --secondary: #22305f;
  --accent: #2b3b72;
  --border: #33447e;
  --input: #33447e;
  color: var(--snow);
  user-select: none;
}

canvas { position: fixed; inset: 0; width: 100%; height: 100%; touch-action: none; cursor: grab; outline: none; }

.panel {
  contain: layout paint;
  position: fixed;
  padding: 0.8rem 1rem;
  border: 1px solid rgb(174 187 230 / 0.18);
  border-radius: 14px;
  background: var(--night);
}

.apology { top: 40%; left: 50%; translate: -50%; }

.toasts { --toasts-inset: auto auto 5rem 1rem; }
.toast { background: var(--night); color: var(--snow); }

/* Words on the map */

.labels { position: fixed; inset: 0; overflow: clip; pointer-events: none; }

.label, .caption, .signal { position: absolute; top: 0; left: 0; translate: -50% -100%; white-space: nowrap; will-change: transform; }
.label { display: grid; justify-items: center; gap: 2px; font: italic 13px/1.2 var(--font-heading); }
.label button { padding: 1px 7px; border-radius: 1em; background: var(--night); pointer-events: auto; font: inherit; }
.label.town button { padding: 2px 9px; font: 600 14px/1.3 var(--font-heading); }
.label small { padding: 1px 7px; border-radius: 1em; background: var(--lamp); color: #2b1a05; font: 600 11px/1.4 var(--font-sans); }

.signal { margin: 0; padding: 0 7px; border-radius: 1em; background: var(--night); font-size: 13px; font-weight: 700; }
.caption { margin: 0; padding: 3px 10px; border-radius: 1em; background: var(--night); color: var(--lamp); }
.caption.refused { color: #ffa79c; }

/* The title */

.masthead { position: fixed; top: 0.9rem; left: 1.3rem; right: 1.3rem; pointer-events: none; text-shadow: 0 1px 8px #0b1330; }
.masthead h1 { margin: 0; font: 500 clamp(1.25rem, 2.2vw, 1.9rem)/1.2 var(--font-heading); }

/* These may lie over the afterglow, the aurora or the snow, so each has its own patch of night. */
.masthead :is(p, label, button) { width: fit-content; margin: 0.35rem 0.35rem 0 0; padding: 3px 10px; border-radius: 14px; background: var(--night); text-shadow: none; }
.masthead p { color: var(--lamp); }
.masthead .unsaved { color: #ffa79c; }
.masthead :is(label, button) { display: inline-flex; align-items: center; gap: 0.5rem; height: 28px; min-height: 0; vertical-align: top; font-size: 13px; font-weight: 400; pointer-events: auto; }
.masthead input:not(:checked) { background-color: #7283bd; }

/* The ledger */

.ledger {
  bottom: 0.7rem;
  left: 50%;
  translate: -50%;
  width: min(100% - 1.4rem, 76rem);
  display: flex;
  align-items: center;
  gap: 0.5rem clamp(0.7rem, 5vw - 2.3rem, 1.8rem);
  padding-block: 0.55rem;
  color: var(--frost);
  font-size: 12px;
  font-variant-numeric: tabular-nums;
  white-space: nowrap;
}

.ledger p, .ledger ul { margin: 0; padding: 0; }
.ledger b { color: var(--snow); font-size: 15px; font-weight: 600; }
.figure b { display: block; font-size: 18px; }
.controls { display: flex; gap: 0.4rem; align-items: center; }

.balance { flex: 1 1 0; display: grid; gap: 2px; }
.balance ul { display: flex; gap: 0.8em; list-style: none; }
.balance li::before { content: "● "; color: var(--share); }
.bar { display: flex; height: 5px; overflow: hidden; border-radius: 3px; }
.bar i { background: var(--share); }
.balance :nth-child(1) { --share: #7fe6c3; }
.balance :nth-child(2) { --share: #ffb45e; }
.balance :nth-child(3) { --share: #7f95dd; }

/* The inspector */

.inspector { top: 0.8rem; right: 0.8rem; width: 21rem; max-height: calc(100dvh - 10rem); overflow-y: auto; font-size: 13px; }
.inspector header { display: flex; justify-content: space-between; align-items: center; }
.inspector h2 { margin: 0; font: 500 1.25rem/1.2 var(--font-heading); }
.inspector p { margin: 0.4rem 0; color: var(--frost); }
.choices { display: flex; gap: 0.4rem; margin-top: 0.5rem; }
.choices button { flex: 1; padding-inline: 0.3rem; font-size: 13px; }

/* The Add buttons come before the teams, and leave room for a scroll bar, so a new team can't move them. */
.inspector:has(.add) { scrollbar-gutter: stable; scrollbar-width: thin; }
.add { margin-bottom: 0.5rem; }

.teams { margin: 0; padding: 0; list-style: none; }
.teams li { display: grid; grid-template-columns: 1fr 2.6rem auto auto; align-items: center; column-gap: 0.35rem; padding: 0.25rem 0; border-top: 1px solid var(--border); }
.teams meter { width: 100%; }
.teams li > button { grid-row: span 2; }
.teams small { grid-column: span 2; color: var(--frost); font-size: 12px; }
.teams .hold { width: 3.3rem; padding-inline: 0; font-size: 12px; }
.teams .held .hold { background: var(--held); color: #2a0a2c; }
.teams .stand-down { width: 2.3rem; height: auto; padding: 0.2rem 0; font-size: 11px; line-height: 1.1; white-space: normal; }
.teams .size { grid-column: 1 / -1; display: flex; align-items: center; gap: 0.35rem; margin-block: 0.2rem; border-radius: var(--radius); }
.teams .size button { flex: none; padding-inline: 0.5rem; font-size: 12px; }
.teams .size span { color: var(--lamp); font-size: 11px; line-height: 1.1; }
.teams .leaving b { text-decoration: line-through; }

.links { display: flex; flex-wrap: wrap; gap: 0.1rem 0.9rem; margin: 0.5rem 0 0; padding: 0; list-style: none; }
.links button { color: var(--frost); font-size: 12px; }

/* Serum */

.serum { display: flex; flex-wrap: wrap; }
.masthead .serum-clock { display: flex; align-items: center; gap: 0.4rem; padding: 0 0 0 10px; color: var(--snow); font-variant-numeric: tabular-nums; box-shadow: 0 0 0 1px #ff6a5e; }
.masthead .serum-clock button { margin: 0; background: var(--accent); }
.serum-clock b { display: inline-block; min-width: 2.2em; }

.runs :is(th, td) { height: auto; padding: 0.25rem 0.2rem 0; border: 0; background: none; box-shadow: none; font-size: 13px; }
.runs .way td { padding: 0 0.2rem 0.35rem; border-bottom: 1px solid var(--border); color: var(--frost); font-size: 12px; white-space: normal; }
.runs .way button { color: var(--lamp); font-size: inherit; }
.verdict { display: flex; justify-content: end; align-items: center; gap: 2px; font-size: 11px; font-weight: 600; white-space: nowrap; }
.verdict svg { width: 12px; height: 12px; }
.verdict.gold { color: #ffd84d; }
.verdict.on_time { color: #7fe6c3; }
.verdict.late { color: #ffa79c; }
.runs .ready { color: #7fe6c3; }
.holds { display: flex; justify-content: space-between; align-items: center; }

/* Other controls, and small windows */

.zoom { position: fixed; right: 0.3rem; bottom: 5.4rem; }
.help { max-width: 36rem; white-space: normal; font-size: 14px; }
.help h2 { outline: none; }
.help p { margin-block: 0.8em; color: var(--snow); }
.help b { font-size: inherit; color: var(--lamp); }

@media (max-width: 940px) {
  .ledger { flex-wrap: wrap; justify-content: space-between; column-gap: 0.8rem; }
  .balance { flex-basis: 45%; }
  .zoom { bottom: 9rem; }
  .inspector { max-height: calc(100dvh - 12.3rem); }
}

@media (min-width: 621px) {
  main:has(.inspector) .masthead { right: 22.3rem; }
}

@media (max-width: 620px) {
  .balance { flex-basis: 100%; grid-template-columns: auto 1fr; align-items: baseline; }
  .balance ul { justify-content: end; font-size: 11px; }
  .balance .bar, .zoom, .swaps { display: none; }
  .figure b { font-size: 15px; }
  .controls { gap: 0; }
  .ledger { gap: 0.3rem; padding-inline: 0.6rem; font-size: 11px; }

  /* A card stands on the ledger, however tall that is, so the pace buttons stay in reach. */
  .dock { position: fixed; inset: auto 0.7rem 0.7rem; display: flex; flex-direction: column; gap: 0.3rem; }
  .dock > .panel { position: static; translate: none; width: auto; }
  .inspector { max-height: 45dvh; background: var(--background); }

  /* Here a card grows upward, so the Add buttons keep to its foot, and the rest scrolls behind them. */
  .inspector:has(.add) { display: flex; flex-direction: column; padding-bottom: 0; scroll-padding-bottom: 4.5rem; }
  .spare { order: 1; }
  .add { order: 1; position: sticky; bottom: 0; z-index: 1; margin: 0; padding-block: 0.5rem 0.8rem; border-top: 1px solid var(--border); background: var(--background); }
}
