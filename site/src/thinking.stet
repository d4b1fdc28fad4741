// The steward's thinking is built as Wasm, where it takes a quarter of the time.
import ./rules/advice { Notes }
import ./rules/rally { Move }

export fn think_about(notes: Notes, moves: [Move]) -> Notes { notes.after_thinking(moves) }
