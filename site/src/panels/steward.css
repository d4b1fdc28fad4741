.steward { display: flex; flex-wrap: wrap; gap: 8px 6px; outline: none }
p { width: 100%; color: var(--blue); font-style: italic; line-height: 1.3 }
button { flex: auto; border-style: dashed }
