.crossing { display: grid; gap: 8px; align-content: start }
.number-of { color: var(--faint); font-style: italic }
h2 { color: var(--yellow); font-size: 1.75rem }
.story { min-height: 5lh; line-height: 1.35 }
dl { display: flex; gap: 28px; margin: 0 }
dt { color: var(--faint); font-size: 0.85rem; font-style: italic }
dd { margin: 0; font-size: 1.35rem; line-height: 1.1 }

@media (max-width: 860px) {
  .crossing { gap: 4px }
  .number-of { font-size: 0.85rem }
  h2 { font-size: 1.4rem }
  .story { min-height: 0; font-size: 0.92rem }
  dl { gap: 20px }
  dl div { display: flex; gap: 6px; align-items: baseline }
  dd { font-size: 1rem }
}

/* In a small, wide window these take rows of the slate, so the story can follow the buttons. */
@media (orientation: landscape) and (568px <= width <= 1000px) and (max-height: 680px) {
  .crossing { display: contents }
  .number-of { grid-area: number; font-size: 0.85rem; line-height: 1 }
  h2 { grid-area: name; font-size: 1.2rem }
  .story { grid-area: story; min-height: 0; font-size: 0.92rem }
  dl { grid-area: score; gap: 0; justify-content: space-between }
  dl div { display: flex; gap: 4px; align-items: baseline }
  dt { font-size: 0.75rem; line-height: 1.1 }
  dd { font-size: 0.92rem; white-space: nowrap }
}
