#!/usr/bin/env python3
"""Looks at the built site under high-contrast themes, which a page test can't turn on."""
import base64
import statistics
import unittest

from drivers.built_site import open_site
from drivers.png import read_png

THEMES = ["light", "dark"]


def use_theme(tab, theme):
    """The theme is None for the ordinary look."""
    media = {
        "forced-colors": "active" if theme else "none",
        "prefers-color-scheme": theme or "dark",
        "prefers-reduced-motion": "reduce",
    }
    tab.call("Emulation.setEmulatedMedia", features=[{"name": k, "value": v} for k, v in media.items()])
    tab.call("Emulation.setDeviceMetricsOverride", width=1280, height=800, deviceScaleFactor=1, mobile=False)


def pose(tab, theme, crossing, moves, buttons):
    """Opens a rally, presses some buttons, and waits until the page has nothing more to draw."""
    use_theme(tab, theme)
    tab.open_rally(crossing, moves)
    for button in buttons:
        tab.press(button)
    tab.wait_until("""!document.body.textContent.includes("One moment") && !document.getAnimations().length
      && ["grain", "dust"].every(it => performance.getEntriesByName(`${origin}/${it}.svg`).length)""")


def luminance(pixel):
    red, green, blue = (it / 3294 if it <= 10 else (it / 269 + 0.052) ** 2.4 for it in pixel)
    return 0.2126 * red + 0.7152 * green + 0.0722 * blue


def contrast(one, other):
    """The ratio that WCAG uses. It asks for 4.5 in text, and 3 in anything else."""
    return (max(one, other) + 0.05) / (min(one, other) + 0.05)


def luminances(tab, selector):
    box = tab.run(f"document.querySelector(`{selector}`).getBoundingClientRect().toJSON()")
    clip = {key: round(box[key]) for key in ["x", "y", "width", "height"]}
    png = base64.b64decode(tab.call("Page.captureScreenshot", clip={**clip, "scale": 1})["data"])
    return [luminance(pixel) for row in read_png(png, clip["width"], clip["height"]) for pixel in row]


def plain_pixels(tab, selector, ratio):
    """How many of an element's pixels stand out from what's there without it."""
    shown = luminances(tab, selector)
    tab.run(f"document.querySelector(`{selector}`).style.opacity = 0")
    hidden = luminances(tab, selector)
    tab.run(f"document.querySelector(`{selector}`).style.opacity = ''")
    return sum(contrast(*pair) >= ratio for pair in zip(shown, hidden))


# Each is a crossing, its moves and the buttons to press.
SCREENS = [
    ("Little Yawning", ".", ["Show me, move by move", "Swing"]),
    ("Little Yawning", "!e . . . . . . . . .", []),
    ("Forty Winks", "!n . .", []),
    ("Port Reveille", "w w n n !w s", ["Wedge"]),
    ("Port Reveille", "", ["Chart"]),
    ("Port Reveille", "", ["How to play"]),
]

# The colors of every element, but for those that are drawn more boldly and have tests of their own.
# Screenshots won't do, since a part that's painted again can come out a shade different.
COLORS = """[...document.querySelectorAll("html, body, body *")]
  .filter(it => !it.closest(".bright, [aria-pressed=true], .suggested, .foreseen rect"))
  .map(it => ["color", "background", "borderColor", "outline", "boxShadow", "fill", "stroke", "opacity"]
    .map(name => `${it.tagName} ${name}: ${getComputedStyle(it)[name]}`))
  .flat()"""


class Contrast(unittest.TestCase):
    def test_the_marks_are_plain_to_see(self):
        with open_site() as tab:
            for theme in THEMES:
                pose(tab, theme, "Little Yawning", ".", ["Show me, move by move", "Swing"])

                # The faint cross that takes a click is under the bold one, and would pass for its ground.
                tab.run("document.querySelectorAll('.target').forEach(it => it.style.opacity = 0)")
                for mark in [".dots.ahead", ".cross", ".ring", ".cue", ".foreseen.of-table", ".foreseen.of-sleeper"]:
                    with self.subTest(theme=theme, mark=mark):
                        self.assertGreater(plain_pixels(tab, mark, 4.5), 100)

    def test_the_chosen_tool_and_the_aim_are_readable_and_stand_out(self):
        with open_site() as tab:
            for theme in THEMES:
                pose(tab, theme, "Little Yawning", "", ["Swing"])
                for lit, unlit in [
                    (".tools :nth-child(2)", ".tools :nth-child(1)"),
                    ("[aria-label='Swing right']", "[aria-label='Swing left']"),
                ]:
                    with self.subTest(theme=theme, button=lit):
                        pixels = luminances(tab, lit)
                        ground = statistics.median(pixels)
                        self.assertGreater(contrast(ground, statistics.median(luminances(tab, unlit))), 3)

                        # The middle rows have the word or the arrow, and little of what's round the button.
                        middle = pixels[len(pixels) // 3 : -len(pixels) // 3]
                        self.assertGreater(sum(contrast(it, ground) >= 4.5 for it in middle), 30)

    def test_no_theme_recolors_anything_else(self):
        with open_site() as tab:
            for screen in SCREENS:
                pose(tab, None, *screen)
                ordinary = tab.run(COLORS)
                for theme in THEMES:
                    with self.subTest(screen=screen, theme=theme):
                        pose(tab, theme, *screen)
                        pairs = zip(ordinary, tab.run(COLORS), strict=True)
                        self.assertIsNone(next((pair for pair in pairs if pair[0] != pair[1]), None))


if __name__ == "__main__":
    unittest.main()
