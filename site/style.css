@import "stet/look";

@palette { color: #f0b429; gray: neutral }

/* The page is always the color of the forest, so that the meadow is the brightest thing on it. */
:root {
  color-scheme: dark;
  --background: #102724;
  --popover: #17332f;
  --card: #17332f;
  --muted: #1b3a35;
  --secondary: #21443e;
  --accent: #2d564e;
  --border: #2d4f49;
  --foreground: #f6f1dd;
  --muted-foreground: #a9c2b4;
  --font-size: 14px;
  --font-heading: "Iowan Old Style", "Palatino Linotype", Palatino, Georgia, serif;
}

main { display: grid; height: 100dvh; }

.stage { position: relative; min-width: 0; overflow: hidden; }
.stage canvas { position: absolute; inset: 0; width: 100%; height: 100%; touch-action: none; outline-offset: -3px; }
.stage .no-gpu { position: absolute; inset: 45% 1rem auto; text-align: center; }

/* These float over the valley. */
.overlay { position: absolute; border-radius: 12px; background: #102724ee; box-shadow: 0 2px 12px #0004; }

.time-bar { top: 10px; left: 10px; display: flex; align-items: center; gap: 10px; padding: 4px 4px 4px 12px; }
.time-bar strong { min-width: 3.2em; font-variant-numeric: tabular-nums; }
.time-bar progress { width: 56px; }
