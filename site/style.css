@import "stet/look";

@palette { color: #f0b429; gray: neutral }

/* The page is always the color of the forest, so that the meadow is the brightest thing on it.
   The light colors are for paper. */
:root {
  color-scheme: dark;
  --background: light-dark(#ffffff, #102724);
  --popover: light-dark(#ffffff, #17332f);
  --card: light-dark(#ffffff, #17332f);
  --muted: light-dark(#f5f5f5, #16322e);
  --secondary: light-dark(#f0f0f0, #16332f);
  --accent: light-dark(#ebebeb, #173430);
  --border: light-dark(#dddddd, #2d4f49);
  --input: light-dark(#2d4f49, #7f9a8f);
  --foreground: light-dark(#102724, #f6f1dd);
  --muted-foreground: light-dark(#2d4f49, #a9c2b4);
  --paper: #f6efd8;
  --ink: #26202b;
  --font-size: 14px;
  --font-heading: "Iowan Old Style", "Palatino Linotype", Palatino, Georgia, serif;
}

main { display: grid; grid-template-columns: 340px 1fr; height: 100dvh; }

aside { contain: strict; display: flex; flex-direction: column; gap: 12px; padding: 14px; overflow-y: auto; }
aside > * { flex: none; }
aside h1 { margin-bottom: 4px; font-size: 22px; font-weight: 600; }
aside > header { display: grid; grid-template-columns: 1fr auto; }
aside > header > p { grid-column: 1 / -1; margin: 0; }

.switches { display: grid; gap: 6px; }

.guide { width: 36rem; }
.guide h2 { outline: none; }
.guide :is(p, ul) { margin: 6px 0 16px; }

.field { display: grid; grid-template: minmax(0, 1fr) auto / minmax(0, 1fr); min-width: 0; }
.stage { contain: strict; border-radius: 0 0 0 16px; position: relative; min-width: 0; overflow: hidden; }
.stage canvas { position: absolute; inset: 0; width: 100%; height: 100%; touch-action: none; outline-offset: -3px; }
.stage .no-gpu { position: absolute; inset: 45% 1rem auto; text-align: center; }

/* These float over the valley. */
.overlay { position: absolute; border-radius: 12px; background: #102724ee; box-shadow: 0 2px 12px #0004; }

/* News keeps to a box that the bird's card and the zoom buttons never enter, and that stands on the
   legend. If there's too much of it, the oldest is cut off. The widget's own max-height is inline. */
.toasts { --floor: 80px; --room: calc(100dvh - var(--floor) - 54px); --toasts-inset: auto auto var(--floor) 352px; max-width: min(336px, 100vw - 476px); max-height: var(--room) !important; overflow: hidden; }
.toasts:popover-open { display: flex; flex-direction: column; justify-content: flex-end; }
.toast { flex: none; }
main:has(.legend) .toasts { --floor: 130px; }

/* The look's own empty part is all but the color of the panels. */
progress, progress::-webkit-progress-bar { background: #66857b; }

.time-bar { top: 10px; left: 10px; display: flex; align-items: center; gap: 10px; padding: 4px 4px 4px 12px; }
.time-bar strong { min-width: 3.2em; font-variant-numeric: tabular-nums; }
.time-bar progress { width: 56px; }

.legend { bottom: 8px; left: 10px; display: grid; grid-template-columns: auto 1fr auto; align-items: center; gap: 0 6px; width: 176px; margin: 0; padding: 4px 10px; font-size: 12px; pointer-events: none; }
.legend figcaption { grid-column: 1 / -1; margin: 0; color: inherit; font-size: inherit; text-align: center; }
.legend svg { width: 100%; height: 10px; border-radius: 3px; }
.nest-fears { container-type: inline-size; position: absolute; inset: 0; overflow: hidden; pointer-events: none; will-change: transform; }
.nest-fears span { position: absolute; translate: -50% 4px; padding: 0 0.35em; border-radius: 0.55em; background: #102724cc; line-height: 1.3; font-variant-numeric: tabular-nums; }

.toolbar { display: flex; align-items: center; gap: 4px 16px; height: 56px; padding: 6px 12px 6px 0; }
.toolbar .segmented { flex: none; }
.toolbar button[aria-pressed="true"] { background: var(--paper); color: var(--ink); }
.hint { margin: 0; line-height: 1.25; }

/* With layers of their own, the wings aren't painted again each time that a number changes. */
.overlay, .specimen, .paintable { will-change: transform; }

.rim { fill: var(--ink); stroke: var(--ink); stroke-width: 3; stroke-linejoin: round; }
.feelers { fill: none; stroke: var(--ink); stroke-width: 2; stroke-linecap: round; }
.specimen { flex: none; width: 48px; height: 40px; padding: 3px; border-radius: 8px; background: var(--paper); }

.easel { position: relative; display: flex; align-items: center; gap: 8px; padding: 10px 12px 10px 6px; border-radius: 14px; background: var(--paper); color: var(--ink); }
.easel :is(.fill, .undo) { position: absolute; bottom: 8px; width: auto; padding: 4px; color: inherit; }
.easel .fill { left: 10px; }
.easel .undo { right: 92px; }
.paintable { flex: 1; min-width: 0; max-height: 190px; cursor: crosshair; user-select: none; touch-action: none; }
.paintable path[fill] { stroke: #4b4252; stroke-width: 1.2; stroke-linejoin: round; transition: fill 0.15s; }
.paintable path[fill]:is(:hover, :focus-visible) { stroke: white; stroke-width: 2.5; }
/* A white edge alone doesn't show on chalk. The browser's own ring is both light and dark. */
.paintable path[fill]:focus { outline: none; }
.paintable path[fill]:focus-visible { outline: auto var(--ink); }
.pigments { display: grid; grid-template-columns: repeat(2, 30px); gap: 10px; }
.pigments button { width: 30px; height: 30px; min-height: 0; padding: 0; border-radius: 50%; box-shadow: 0 0 0 1px #0004; }
.pigments button[aria-pressed="true"] { box-shadow: 0 0 0 2px var(--paper), 0 0 0 4px var(--ink); }
.pigments svg { display: block; width: 100%; height: 100%; }

.bitter { color: #a3dc55; }
.tasty { color: #ff8db4; }

aside > .notebook { flex: 1 0 auto; }
.notebook [role="tabpanel"] { margin: 0; padding: 6px 0 0; }
.entries { margin: 0 -6px; padding: 0; list-style: none; }
.entries li { margin: 0; }
.entry { display: flex; align-items: center; gap: 10px; width: 100%; padding: 4px 6px; border-radius: 10px; line-height: 1.25; }
.entry:is(:hover, [aria-expanded="true"]) { background: #ffffff14; }
.entry small { color: var(--muted-foreground); font-size: 12px; }
.entry .words { display: grid; flex: 1; gap: 2px; }
.entry .figure { display: grid; width: 44px; text-align: right; font-variant-numeric: tabular-nums; }
.entry .lasted { display: grid; justify-items: end; white-space: nowrap; font-variant-numeric: tabular-nums; }
.entry .record { display: flex; align-items: center; gap: 3px; color: #f0b429; }
.shares { display: flex; height: 4px; }
.shares span { border-radius: 2px; background: currentColor; }
.history { display: block; width: 100%; margin: 6px 0; }
.history path { fill: currentColor; fill-opacity: 0.15; stroke: currentColor; stroke-width: 1.5; stroke-linejoin: round; }

.story { display: grid; gap: 6px; margin: 0 0 6px; padding: 8px 6px; border-bottom: 1px solid var(--border); font-size: 13px; font-variant-numeric: tabular-nums; }
.story :is(p, .history) { margin: 0; }
.story small { color: var(--muted-foreground); font-size: 12px; line-height: 1.15; }
.story .history { border-bottom: 1px solid var(--input); }
.books { display: flex; align-items: baseline; justify-content: space-between; gap: 2px; }
.books span { display: grid; flex: 1; text-align: center; }
.books strong { font-size: 15px; }
/* The button stands beside the chart, since a phone has no room for another row. */
.life { display: flex; align-items: center; gap: 10px; }
.life .history { min-width: 0; }
.life button { flex: none; border: 1px solid var(--input); }
.likeness { display: grid; grid-template-columns: 1fr auto 1fr; align-items: center; }
.likeness button { display: grid; justify-items: center; gap: 3px; padding: 4px 0; border-radius: 10px; text-align: center; }
.likeness button:hover { background: #ffffff14; }
.likeness .specimen { width: 72px; height: 60px; }

.bird-card { top: 10px; right: 10px; display: grid; gap: 6px; width: 290px; max-height: calc(100% - 60px); overflow-y: auto; padding: 6px 12px 12px; font-size: 13px; }
.bird-card header { display: flex; align-items: center; justify-content: space-between; }
.bird-card p { margin: 0; }
.gauge { display: grid; gap: 6px; grid-template-columns: 9.6em 1fr 2.6em; align-items: center; font-weight: normal; }
.gauge > * { grid-column: auto; }
.gauge progress { width: 100%; }
.gauge span { text-align: right; font-variant-numeric: tabular-nums; }
.meals { display: grid; grid-template-columns: repeat(auto-fill, minmax(38px, 1fr)); gap: 4px; margin: 0; padding: 0; list-style: none; }
.meals li { margin: 0; }
.meals .specimen { display: block; width: 100%; height: auto; background: color-mix(in srgb, currentColor 75%, white); }

@media (max-width: 1180px) {
  .toolbar { flex-direction: column; height: 72px; padding: 6px; text-align: center; }
}

/* The valley has no room to spare for the bird's card, which lies over the notebook instead. */
@media (max-width: 1000px) {
  /* A stage that contained its layout would keep the card on top of the valley. */
  .stage:has(.bird-card) { contain: size; }
  .bird-card { position: fixed; inset: auto auto 8px 8px; z-index: 1; width: 324px; max-height: calc(100dvh - 16px); background: var(--card); }
  .toolbar { font-size: 12px; }
  .toolbar button { padding-inline: 8px; font-size: inherit; }
  .toolbar svg { display: none; }
}

@media (max-width: 720px) {
  main { grid-template: 58dvh minmax(0, 1fr) / minmax(0, 1fr); }
  aside { order: 1; }
  .stage { border-radius: 0; }
  .toasts { --toasts-inset: auto 8px 8px 8px; --room: calc(42dvh - 8px); max-width: calc(100vw - 16px); }
  /* The card takes the bottom of the window, so news moves up, above the zoom buttons. */
  main:has(.bird-card) .toasts { --toasts-inset: auto 8px calc(42dvh + 128px) 8px; --room: calc(58dvh - 182px); }
  .bird-card { right: 8px; width: auto; max-height: calc(42dvh - 8px); }
}

/* There's no room above them in so low a window, so it goes beside them. */
@media (max-width: 720px) and (max-height: 480px) {
  main:has(.bird-card) .toasts { --toasts-inset: auto auto 42dvh 8px; --room: calc(58dvh - 54px); max-width: calc(100vw - 132px); }
}

@media (max-width: 370px) {
  .toolbar button { padding-inline: 3px; }
}
