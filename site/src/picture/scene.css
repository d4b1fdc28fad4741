/* The picture is as large as it can be without pushing the words under it off the screen.
   Its size in its own units comes from measures.stet. */
.scene {
  --zoom: 1;
  --shape: var(--units-across) / calc(var(--units-down) * var(--zoom));
  --drawing-left: 0cqw;
  --drawing-width: calc(100cqw * var(--zoom));
  --overhang: 10px;
  position: relative;
  width: min(100%, max(560px, (100dvh - 255px) * var(--shape)));
  aspect-ratio: var(--shape);
  margin-inline: auto;
  container-type: size;
  overflow: clip;
  overflow-clip-margin: var(--overhang);
  perspective: 130vw;
  touch-action: manipulation; /* Two quick taps aim and hit, and mustn't zoom. */
  animation: appear 0.7s;
}

svg {
  position: absolute;
  top: 0;
  left: var(--drawing-left);
  width: var(--drawing-width);
  max-width: none;
  height: 100%;
  overflow: visible;
  pointer-events: none;
}

.looking-ahead { --ghost-opacity: 0.9 }
.looking-ahead .leaving { opacity: 0.3 }
.sea { animation: drift 5s ease-in-out infinite alternate }
.of-wedge { animation: appear 0.25s }

/* The mumble's dark patch may hide the waves, but not the ship or the ball. */
svg:not(.sea) { z-index: 1 }

/* A line that's too long for the picture is written smaller. In a wide font, it may also wrap. */
.mumble {
  --full-size: clamp(0.85rem, 2.2vw, 1.3rem);
  position: absolute;
  top: 1.5%;
  width: max-content;
  max-width: 100%;
  padding-inline: 10px;
  border-radius: 50%;
  background: var(--dusty-slate-veil);
  box-shadow: 0 0 14px 12px var(--dusty-slate-veil);
  font-size: min(var(--full-size), 210cqw / var(--letters));
  font-style: italic;
  line-height: 1.1;
  pointer-events: none;
  transition: left 0.8s, translate 0.8s;
  animation: appear 1s;
}

.mumble.at-foot { top: auto; bottom: 0 }

/* On a phone, the tips of the ship are cropped to leave more room for the deck.
   In a short window the picture shrinks, to leave room for the tilts and the buttons. */
@media (max-width: 620px) {
  .scene {
    --zoom: 1.2;
    --drawing-left: -5cqw;
    width: min(100%, max(240px, (100dvh - 290px) * var(--shape)));
  }

  svg.chalk { stroke-width: 4.5 }
}

/* Here it has shrunk enough for the bow to show. */
@media (orientation: landscape) and (340px <= width < 568px) {
  .scene { --overhang: 44px }
}

/* In a small, wide window, it has the height that the tilts and the words leave. */
@media (orientation: landscape) and (568px <= width <= 1000px) and (max-height: 680px) {
  .scene { width: auto; max-width: 100%; height: 100% }
  .scene { --zoom: 1; --drawing-left: 0cqw }
  svg.chalk { stroke-width: 4.5 }
  .mumble { top: 0; box-shadow: 0 0 6px 4px var(--dusty-slate-veil); --full-size: 0.85rem }
}

@keyframes drift {
  from { translate: -0.7% 0 }
  to { translate: 0.7% 0.5% }
}
