// Capitals in single strokes of chalk, for the headings.
import ./chalk { wobble }

const letter_gap = 6

// Each letter is 20 high. This gives its width and its path.
table glyph(letter: u8) -> (Int, Str) {
  'A'  => (14, "M0 20 Q3 9 7 0 Q10 9 14 20 M2 14 L12 12")
  'B'  => (11, "M0 20 V1 C13 -3 13 9 3 9 C15 8 15 22 0 19")
  'C'  => (12, "M12 2 C-3 -6 -5 27 12 18")
  'D'  => (12, "M1 0 V20 M0 1 C17 0 16 20 0 19")
  'E'  => (10, "M10 0 L0 1 V20 L11 19 M0 10 L8 9")
  'F'  => (10, "M11 0 L0 1 V20 M0 11 L8 10")
  'G'  => (13, "M12 2 C-2 -6 -5 22 8 20 Q13 19 13 11 L7 12")
  'H'  => (12, "M0 0 V20 M12 0 V20 M-1 11 L13 9")
  'I'  => (1, "M0 0 Q1 10 0 20")
  'J'  => (9, "M9 0 V13 C9 22 1 22 0 15")
  'K'  => (11, "M0 0 V20 M11 0 L1 11 L12 20")
  'L'  => (9, "M1 0 L0 20 L10 19")
  'M'  => (17, "M0 20 L2 0 L8 14 L15 0 L17 20")
  'N'  => (12, "M0 20 V0 L12 20 V0")
  'O'  => (14, "M8 0 C-3 0 -2 20 7 20 C16 20 17 1 5 1")
  'P'  => (11, "M1 20 V1 M0 1 C15 -3 15 13 1 12")
  'Q'  => (14, "M8 0 C-3 0 -2 20 7 20 C16 20 17 1 5 1 M9 15 L15 22")
  'R'  => (12, "M0 20 V1 C14 -3 15 11 2 11 L12 20")
  'S'  => (11, "M10 2 C0 -4 -3 8 5 10 C15 12 10 24 0 18")
  'T'  => (12, "M-1 1 L13 0 M6 1 V20")
  'U'  => (12, "M0 0 C-2 27 14 26 12 0")
  'V'  => (13, "M0 0 L6 20 L13 0")
  'W'  => (19, "M0 0 L4 20 L10 6 L15 20 L19 0")
  'X'  => (12, "M0 0 L12 20 M12 0 L0 20")
  'Y'  => (12, "M0 0 L6 11 M12 0 L6 11 V20")
  'Z'  => (12, "M0 1 L12 0 L0 20 L12 19")
  '-'  => (6, "M0 11 L6 10")
  '\'' => (0, "M1 -1 L-1 5")
  else => (6, "")
}

data Letter { path: Text, placement: Text }

// Returns the letters, each a little askew, and how wide they are together.
fn set_out(text: Str) -> (List<Letter>, Int) {
  var letters = List<Letter>(), x = 0
  for byte in text.bytes.upper_ascii() {
    (width, path) = glyph(byte)
    seed = F64(x)
    letters.push(Letter {
      path,
      placement: "translate({x} {wobble(seed) * 0.8}) rotate({wobble(seed + 0.5) * 3.0 + 2.0} 6 10)",
    })

    x += width + letter_gap
  }

  (letters, x)
}

pub view Lettering(text: Str) {
  (letters, width) = set_out(text)

  <span class="sr-only">{text}</span>
  <svg
    class="chalk"
    viewBox="-3 -4 {width + 2} 28"
    style.width="{F64(width) / 28.0}em"
    aria-hidden="true"
  >
    for i, letter in letters key i { <path d={letter.path} transform={letter.placement}/> }
  </svg>
}
