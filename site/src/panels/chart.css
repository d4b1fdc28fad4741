ol {
  display: grid;
  grid-template-columns: repeat(5, minmax(0, 1fr));
  gap: 10px 0;
  margin: 0;
  padding: 4px;
  overflow-x: clip;
  list-style: none;
}

li { margin: 0 }

li button {
  position: relative;
  display: grid;
  grid-template-columns: 100%;
  gap: 2px;
  align-content: start;
  justify-items: center;
  width: 100%;
  height: 100%;
  padding: 8px 2px;
  border-color: transparent;
  font-size: 0.92rem;
  white-space: normal;
}

li button[aria-current="step"] { border-color: currentColor; color: var(--yellow) }
.chalk { width: 62%; height: auto; stroke-width: 2.8 }
.best { min-height: 1lh; color: var(--green); font-style: italic }
.legend { color: var(--faint); font-style: italic; text-align: center }

.hop {
  position: absolute;
  top: 18%;
  left: 80%;
  width: 40%;
  height: auto;
  fill: none;
  stroke: #fff9;
  stroke-width: 3;
  stroke-dasharray: 0 9;
  stroke-linecap: round;
  pointer-events: none;
}

@media (max-width: 620px) {
  ol { grid-template-columns: repeat(3, minmax(0, 1fr)); gap: 0 }
  li button { font-size: 0.78rem }
}
