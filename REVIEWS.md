# Reviews

## 2027-01-08, at c83a05d

**No bug was found.** Everything below was tried in the built site, in Chromium, with emulated touch.

### What was tried

- About 9,000 random steps by keys, buttons, deck, mouse and finger, mixing moves, repeated moves, Undo, Redo, Start over, the chart, reloads and the steward. After each, the pieces, the turn, the save, the helped moves and the scores matched a separate model of README.md's rules. So did some 4,800 of the steward's answers, with his choice at a tie and the turn that he names.
- The ten tilts and their ghosts in 120 random positions, across all fifteen crossings, and the cross and the ring for every swing from each.
- Doing things twice: double clicks and taps, held keys, Space on buttons that then go grey, and keys behind the chart and the help.
- Saves: two tabs, a full store, a refused store, nine odd or spoiled rallies, an older save, and 100,000 turns, where the slowest key took under 2 s.
- The steward after random wanders of up to 2,000 turns in each crossing, interrupted in mid-thought, and with his worker unreachable for a while. He took under a second, except in Port Reveille, where the longest was 13 s.
- Screenshots in five windows, from 320 by 568 to 1280 by 720.

### For the owner to decide

None of these breaks a stated rule, but each could cost a player something. The worst is first.

1. **Should an older tab be able to replace a longer rally?** In Little Yawning, step up, and open a second tab. Make six more moves in the first tab, press Undo in the second, and reload the first. It's turn 0, with one turn to redo, and the other six are gone without warning. README.md says that the later change is kept, but here an Undo wipes turns.
2. **Should Redo aim the bat?** Complete Port Reveille by its route, Start over, Redo 14 times and press Space. That swings left again, and keeps the nine turns after it. Do the same with a reload after Start over, and the bat is aimed right, so Space wipes those nine turns. The aim is drawn, but this is the habit that the last ticket set out to make safe.
3. **Should Space still press a tabbed-to button once its dialog has closed?** In Little Yawning, swing, Wait and Start over. Tab to Chart, and press Space, Escape and Space. Chart has the focus again, but that Space is a Wait, and wipes both undone turns. A test expects this, though README.md says that Space presses the button "until you click or use another of these keys".
4. **Should Redo score a rally?** In Little Yawning, serve with Do that, turn the showing off, and Wait nine times, which earns ☆. Start over, serve by hand, and Redo to the end. No move is helped now, and the line says "It can't be done in fewer.", but the score stays ☆ until you undo and make the last move yourself. Nothing on the page says so.
5. **Should the steward say which star?** In that same rally, after the helped serve and with the showing off, he says "That would earn a star." It earns ☆, and not ★.

## 2027-01-08, a second review, at 4447ba6

**Two bugs were found.** This review looked where the one above didn't. It used the release build, in Chromium, with emulated touch, pen and colour settings. Rows and columns count from 1, at the deck's top left.

### Bugs

**1. After the browser's Back button, an Undo wipes turns, in a single tab.**

- *Input:* With nothing saved, step up in Little Yawning. In the same tab, go to another page, and then open the game's address again, as a bookmark would. Wait six times, to turn 7. Press the browser's Back twice, which returns to the game. Press Undo, and reload.
- *Right answer:* Back shows turn 7, and the end is turn 6, with all seven moves kept. README.md says that "a rally opens on the turn that you left it", and that "in one tab, only a move that differs from the next undone one wipes turns". Its exception is for a second tab, and there's none here.
- *What it did:* Back showed turn 1, with Redo disabled. After the Undo and the reload it was turn 0, with one move saved. The six Waits were gone, with no warning. A Wait in place of the Undo also replaced a completed rally, though its star was kept. This is near to question 1 above.

**2. After a click on a direction's button, the arc and the ghosts ignore the mouse that's still pointing at it.**

- *Input:* In Nocturne Bank, with the mouse, step up, right, up, up and left, wedge left, swing up and left, step left twice, and Wait three times. Click the Step right button, to turn 13, and keep the mouse still. Look at the arc, and click again.
- *Right answer:* At turn 13 the arc runs straight out to sea, with the ring above the top rail, since a second step right lets the piano roll away. README.md says that the arc and the ghosts "assume that you make the move that you're aiming or pointing at". Moving the mouse by one pixel does draw that.
- *What it did:* With the pointer on Step right, it drew the course for a Wait, with the ball glancing off the piano to a ring at row 2 column 6. The click gave "The ball is heading for the sea.", and two Waits later the ball was lost.
- *A shorter case:* In Little Yawning, click Step right and keep still. The table's ghost is in row 3. Click again, and the table stops in row 4.
- *With a swing:* In The Elevenses, follow the route to turn 13, and click Step left, which catches the ball. The pointer is now on Swing left, but the arc goes right, and a click hits left.

### What was tried

- Back, a frozen tab, going offline, a failed fetch of the chalk's grain, and leaving the page while the steward thinks.
- The saved scores: spoiled in four ways, with an unknown field, cleared during play, and earned while the store was full.
- Each written hint against its route. A separate model's search also agreed with the fewest turns of all fifteen crossings.
- Which tones are played for a rally, the piano, Undo, a fast Redo, Mute, a reload and sailing away. Nobody listened to them.
- Eight screens in 25 windows, from 320 by 256 to 3440 by 900, with the chart, the help and the voyage's end among them. No button or clickable square of a leaning deck was covered, and nothing scrolled sideways.
- Caps Lock, modifiers, three other keyboard layouts, a pen, other mouse buttons, a long press, two fingers, turning the phone, reduced motion and forced colours.
- 600 quick keys while the steward thought, and 2,600 more without him. Neither workers nor memory piled up.

### For the owner to decide

The worst is first.

1. **Should one bad score cost all the others?** Set the saved `voyage` to `{"best_turns":{"Little Yawning":10,"Nod Point":"x"}}`, reload, and press Mute. The saved scores are now empty, with no notice. The old text survives only under another key, which the page never reads. A spoiled rally costs only itself.
2. **Should the game follow a light high-contrast theme?** With forced colours and a light scheme, press S in Little Yawning. The slate turns white, so the white arc can't be seen at all, and the chosen tool is pale yellow on white.
3. **Should the picture depend on grain.svg?** If that one fetch fails, the ship, the pieces, the headings and every arrow are invisible. Just the ball is left on the slate, and nothing says why.
4. **Should the hint for Sleepwalker's Reach say "at its bow"?** The 14-turn route serves at row 1 column 7, above the gangway. Serving at the launch's foremost square, in column 8, takes at least 20 turns, and so earns no star.
5. **Should a pen aim as a finger does?** Choose Swing, and tap up with a pen. It hits at once, so a pen that can't hover never shows the arc first.
6. **Should the letter keys work on a Russian layout?** The keys in the places of S and Z do nothing there.
