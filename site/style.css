@import "stet/look";

@palette { color: #f2d98a; gray: cool }

:root {
  color-scheme: dark;
  --slate: #20292d;
  --dusty-slate: #232d31; /* How the slate looks under dust.svg, for a patch that has to blend in. */
  --dusty-slate-veil: #232d31e0;
  --chalk: #eeeee4;
  --faint: #aab6b6;
  --yellow: #f5dc86;
  --green: #a3e0b4;
  --pink: #f5aebb;
  --blue: #8cc4e4;
  --peach: #f6b888;
  --lilac: #c9b6f2;
  --wood: #dfb27c;
  --outline: #eeeee466;
  --hand-drawn: 14px 6px 12px 7px / 7px 13px 6px 14px;
  --font-sans: "Iowan Old Style", "Palatino Linotype", Palatino, Georgia, "Liberation Serif", serif;
  --font-size: 17px;
}

body {
  background: var(--slate) url(/dust.svg);
  color: var(--chalk);
}

h1, h2, p { margin: 0 }

button {
  border: 2px solid var(--outline);
  border-radius: var(--hand-drawn);
  background: none;
  box-shadow: none;
  color: var(--chalk);
  font-size: 1rem;
  font-weight: 400;
  touch-action: manipulation;
}

/* A button that's scrolled to, as when it gets the focus, stops clear of the tilts. */
button { scroll-margin-top: 104px }

button:hover:enabled { background: #ffffff12 }
button:disabled { opacity: 0.4 }

button[aria-pressed="true"], button.bright {
  border-color: currentColor;
  background: #f5dc861a;
  color: var(--yellow);
}

/* Stet's own notices aren't on the slate, so chalk wouldn't show on them. */
#notices button { border-color: currentColor; color: inherit }

dialog.broad {
  width: min(900px, 100vw - 20px);
  max-width: none;
  border: 7px solid #86623b;
  border-radius: 4px;
  background: var(--slate) url(/dust.svg);
  color: var(--chalk);
}

dialog header { display: flex; gap: 16px; align-items: center; justify-content: space-between }
dialog h2 { min-width: 0; color: var(--yellow); font-size: 1.7rem }

@keyframes appear { from { opacity: 0 } }

/* Whatever has this class is drawn in chalk, in its current color. */
.chalk {
  fill: none;
  stroke: currentColor;
  stroke-width: 3.5;
  stroke-linecap: round;
  stroke-linejoin: round;
  mask-image: url(/grain.svg);
}

.chalk .shaded { fill: currentColor; fill-opacity: 0.22 }
.chalk .solid { fill: currentColor; fill-opacity: 0.85 }
.chalk .opaque { fill: color-mix(in srgb, currentColor 16%, var(--slate)) }
.chalk .fine { stroke-width: 2 }
.chalk .bold { stroke-width: 7 }

/* Each thing has its own stick of chalk. */
.of-player { color: var(--yellow) }
.of-table { color: var(--green) }
.of-sleeper { color: var(--pink) }
.of-trolley { color: var(--peach) }
.of-piano { color: var(--lilac) }
.of-wedge { color: var(--wood) }
.of-sea { color: var(--blue) }

/* A high-contrast theme would recolor the slate but not the chalk, so the page keeps its own colors
   and draws more boldly. */
@media (forced-colors: active) {
  :root { forced-color-adjust: none }

  button:is([aria-pressed="true"], .bright):enabled {
    border-color: var(--yellow);
    background: var(--yellow);
    color: var(--slate);
  }
}

@media (prefers-reduced-motion: reduce) {
  * { animation: none !important; transition: none !important }
}
