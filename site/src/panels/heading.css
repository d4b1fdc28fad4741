.crossing { display: grid; gap: 8px; align-content: start }
.number-of { color: var(--faint); font-style: italic }
h2 { color: var(--yellow); font-size: 1.75rem }
.story { min-height: 5lh; line-height: 1.35 }
dl { display: flex; gap: 28px; margin: 0 }
dt { color: var(--faint); font-size: 0.85rem; font-style: italic }
dd { margin: 0; font-size: 1.35rem; line-height: 1.1 }

@media (max-width: 860px) {
  .crossing { gap: 4px }
  .number-of { font-size: 0.85rem }
  h2 { font-size: 1.4rem }
  .story { min-height: 0; font-size: 0.92rem }
  dl { gap: 20px }
  dl div { display: flex; gap: 6px; align-items: baseline }
  dd { font-size: 1rem }
}
