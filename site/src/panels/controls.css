.controls {
  display: grid;
  grid-template-columns: 1fr auto;
  gap: 14px;
  align-content: start;
}

.tools, .pad { display: grid; gap: 6px; grid-auto-rows: 46px }
.tools button { font-size: 1.1rem }
.pad { grid-template-columns: repeat(3, 48px) }
.pad button { padding: 0; font-size: 0.9rem }
.pad :global(.arrow) { width: 30px; height: 30px }
.unused { visibility: hidden }
.refused { opacity: 0.4 }
.suggested { box-shadow: 0 0 0 3px var(--blue) }
.wipes { grid-column: 1 / -1; display: flex; gap: 6px }
.wipes button { flex: auto }

/* A lit button is solid yellow here, so the steward's blue stands clear of it. */
@media (forced-colors: active) {
  .suggested { box-shadow: 0 0 0 2px var(--slate), 0 0 0 5px var(--blue) }
}

/* In a short, narrow window, the buttons give up a row, so that the deck fits under the tilts. */
@media (orientation: portrait) and (max-height: 680px), (orientation: landscape) and (width < 568px) {
  .controls { grid-template-columns: 1fr auto 1fr; gap: 6px }
  .wipes { grid-column: auto; display: grid; grid-auto-rows: 46px }
  .tools button, .wipes button { padding: 0; font-size: 1rem; line-height: 1.1; white-space: normal }
}

/* A small window that's wider than it's tall, such as a sideways phone. */
@media (orientation: landscape) and (568px <= width <= 1000px) and (max-height: 680px) {
  .controls, .tools, .pad, .wipes { gap: 4px }
  .tools, .pad { grid-auto-rows: 44px }
  .pad { grid-template-columns: repeat(3, 44px) }
  .tools button, .wipes button { min-height: 44px; padding: 0; font-size: 1rem }
}
