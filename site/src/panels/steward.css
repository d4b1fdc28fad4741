.steward { display: flex; flex-wrap: wrap; gap: 8px 6px; outline: none }
p { width: 100%; color: var(--blue); font-style: italic; line-height: 1.3 }
button { flex: auto; padding-inline: 4px; border-style: dashed; font-size: 0.92rem }

/* His words have a steady height, so that Do that stays under the finger from move to move. */
.answer { min-height: 2lh }
.bright { width: 100% }

/* A small window that's wider than it's tall, such as a sideways phone. */
@media (orientation: landscape) and (568px <= width <= 1000px) and (max-height: 680px) {
  .shown { min-height: 2lh }
}
