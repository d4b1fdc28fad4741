.slate {
  display: grid;
  grid-template:
    "header header" auto
    "about board" auto
    "hands board" 1fr
    / 300px minmax(0, 1fr);
  gap: 16px 28px;
  min-height: 100dvh;
  padding: 16px max(28px, 50vw - 800px) 6px;
  border: 10px solid;
  border-image: linear-gradient(115deg, #7d5a36, #9a7446 30%, #74512f 55%, #97703f 80%, #6d4c2c) 10;
  background: none;
  box-shadow: inset 0 0 70px #0008, inset 0 0 4px 1px #000a;
  color: var(--chalk);
  outline: none;
}

header { grid-area: header; display: flex; gap: 8px 16px; align-items: center; justify-content: space-between }
h1 { min-width: 0; font-size: 1.7rem }
nav { display: flex; flex: none; gap: 6px }
.about { grid-area: about }
.board { grid-area: board; container-type: inline-size }
.hands { grid-area: hands; display: grid; gap: 14px; align-content: start }

@media (max-width: 860px) {
  .slate {
    display: flex;
    flex-direction: column;
    container-type: inline-size;
    gap: 0;
    padding: 10px 10px 20px;
    border-width: 5px;
  }

  /* The tilts only stick within their parent's box, so that has to be the whole slate. */
  .board { display: contents; container-type: normal }

  header { flex-wrap: wrap }
  nav button { min-height: 32px; padding: 2px 10px; font-size: 0.85rem }
  .about { margin-block: 8px }
  .hands { width: min(100%, 360px); margin: 8px auto 0 }
}

/* In a small, wide window, the board stays put at the window's height, and all else is beside it.
   Under 568 across, that would leave no room for ten tilts. Other sheets repeat these bounds, and
   test/stylesheets.py checks that they agree. */
@media (orientation: landscape) and (568px <= width <= 1000px) and (max-height: 680px) {
  .slate {
    display: grid;
    grid-template:
      "header board" "number board" "name board" "score board" "hands board" "story board" 1fr
      / 224px minmax(0, 660px);
    gap: 4px 10px;
    justify-content: center;
    padding: 3px 8px;
    border-width: 5px;
  }

  .board {
    position: sticky;
    top: 8px;
    display: grid;
    grid-template: auto minmax(0, 1fr) auto / minmax(0, 1fr);
    height: calc(100dvh - 16px);
    container-type: inline-size;
  }

  header { flex-wrap: wrap; gap: 4px }
  nav { gap: 4px; width: 100% }
  nav button { flex: auto; min-height: 32px; padding: 2px; font-size: 0.85rem }
  .about { display: contents }
  .hands { gap: 6px; margin-top: 0 }
}
