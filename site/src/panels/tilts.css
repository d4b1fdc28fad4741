/* The tilts stop at the window's edge, and the rest of the slate scrolls under them. */
.tilts {
  position: sticky;
  inset-block: 0;
  z-index: 1;
  display: flex;
  gap: 12px;
  width: 100%;
  max-width: 800px;
  margin-inline: auto;
  background: var(--dusty-slate);
  box-shadow: 0 0 6px 3px var(--dusty-slate);
}

h2 {
  width: min-content;
  margin-top: 20px;
  font: italic 1rem/1.15 var(--font-sans);
  color: var(--blue);
  text-align: right;
}

ol { position: relative; flex: 1; height: 96px; margin: 0; padding: 0; list-style: none }

li {
  position: absolute;
  display: grid;
  justify-items: center;
  align-content: start;
  width: 10%;
  height: 100%;
  margin: 0;
  padding-top: 3px;
  border: 2px solid transparent;
  border-radius: var(--hand-drawn);
  color: var(--blue);
  font-size: 0.8rem;
  line-height: 1.2;
  transition: left 0.4s, color 0.4s, border-color 0.4s;
  animation: appear 0.6s;
}

li :global(.arrow) { width: 36px; height: 36px; stroke-width: 4.5 }
.need { white-space: nowrap }
.looked-at { color: var(--chalk); border-color: var(--outline) }
.when { color: var(--faint) }

@container (max-width: 660px) {
  .tilts { display: block }
  h2 { width: auto; margin: 0 0 2px; font-size: 0.85rem; text-align: left }
  ol { height: 64px }
  li { font-size: 0.7rem }
  li :global(.arrow) { width: 26px; height: 26px }
  .tilt { position: absolute; width: 1px; height: 1px; overflow: hidden; clip-path: inset(50%) }
}

/* A small window that's wider than it's tall, such as a sideways phone. */
@media (orientation: landscape) and (568px <= width <= 1000px) and (max-height: 680px) {
  .tilts { position: static; display: flex; gap: 6px; background: none; box-shadow: none }
  h2 { width: min-content; margin-top: 12px; font-size: 0.75rem; text-align: right }
  ol { height: 60px }
  li { padding: 0 }
}
