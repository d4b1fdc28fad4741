# Reviews

## 2027-01-08, at c83a05d

**No bug was found.** Everything below was tried in the built site, in Chromium, with emulated touch.

### What was tried

- About 9,000 random steps by keys, buttons, deck, mouse and finger, mixing moves, repeated moves, Undo, Redo, Start over, the chart, reloads and the steward. After each, the pieces, the turn, the save, the helped moves and the scores matched a separate model of README.md's rules. So did some 4,800 of the steward's answers, with his choice at a tie and the turn that he names.
- The ten tilts and their ghosts in 120 random positions, across all fifteen crossings, and the cross and the ring for every swing from each.
- Doing things twice: double clicks and taps, held keys, Space on buttons that then go grey, and keys behind the chart and the help.
- Saves: two tabs, a full store, a refused store, nine odd or spoiled rallies, an older save, and 100,000 turns, where the slowest key took under 2 s.
- The steward after random wanders of up to 2,000 turns in each crossing, interrupted in mid-thought, and with his worker unreachable for a while. He took under a second, except in Port Reveille, where the longest was 13 s.
- Screenshots in five windows, from 320 by 568 to 1280 by 720.

### For the owner to decide

None of these breaks a stated rule, but each could cost a player something. The worst is first.

1. **Should an older tab be able to replace a longer rally?** In Little Yawning, step up, and open a second tab. Make six more moves in the first tab, press Undo in the second, and reload the first. It's turn 0, with one turn to redo, and the other six are gone without warning. README.md says that the later change is kept, but here an Undo wipes turns.
2. **Should Redo aim the bat?** Complete Port Reveille by its route, Start over, Redo 14 times and press Space. That swings left again, and keeps the nine turns after it. Do the same with a reload after Start over, and the bat is aimed right, so Space wipes those nine turns. The aim is drawn, but this is the habit that the last ticket set out to make safe.
3. **Should Space still press a tabbed-to button once its dialog has closed?** In Little Yawning, swing, Wait and Start over. Tab to Chart, and press Space, Escape and Space. Chart has the focus again, but that Space is a Wait, and wipes both undone turns. A test expects this, though README.md says that Space presses the button "until you click or use another of these keys".
4. **Should Redo score a rally?** In Little Yawning, serve with Do that, turn the showing off, and Wait nine times, which earns ☆. Start over, serve by hand, and Redo to the end. No move is helped now, and the line says "It can't be done in fewer.", but the score stays ☆ until you undo and make the last move yourself. Nothing on the page says so.
5. **Should the steward say which star?** In that same rally, after the helped serve and with the showing off, he says "That would earn a star." It earns ☆, and not ★.
