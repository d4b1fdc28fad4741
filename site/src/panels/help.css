.diagram { display: grid; width: min(100%, 541px); margin-inline: auto }
.diagram svg { position: relative; grid-area: 1 / 1; width: 100% }
text { fill: currentColor; stroke: none; font-size: 24px; text-anchor: middle }
.pages { display: grid; grid-template-columns: 3fr 2fr; gap: 16px 36px; align-items: start }
.rules { display: grid; gap: 10px; line-height: 1.35 }
.pages :global(kbd kbd) { border: 1px solid var(--outline); color: var(--chalk) }
b { color: var(--yellow) }

@media (max-width: 620px) {
  .pages { grid-template-columns: 1fr }
}
