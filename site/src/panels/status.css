.report {
  display: flex;
  flex-wrap: wrap;
  gap: 4px 16px;
  align-content: start;
  align-items: center;
  justify-content: center;
  min-height: 52px;
  padding-top: 6px;
  line-height: 1.3;
  text-align: center;
}

[role="status"] { font-size: 1.15rem }

@media (max-width: 620px) {
  [role="status"] { font-size: 1rem }
}

/* A small window that's wider than it's tall, such as a sideways phone. */
@media (orientation: landscape) and (568px <= width <= 1000px) and (max-height: 680px) {
  .report { flex-wrap: nowrap; gap: 8px; min-height: 40px; padding: 0; line-height: 1.15 }
  p, [role="status"] { font-size: 0.92rem }
  button { flex: none; max-width: 8em; min-height: 40px; padding-block: 0; font-size: 0.92rem; white-space: normal }
}
