# The scripts

Each file here is a check that a page test can't make. `stet test --scripts` runs them all, and `--only steward` just that one. What they share is in drivers/. If a page test can see what you want to check, write one in site/src instead, where it's quicker and repeats exactly.

| Driver | Use it when | Used by |
|-|-|-|
| drivers/poses.py | A page test could set the scene, but you need to read its pixels. It runs lines of Stet in site/src/poses.tests, where time is simulated and the tests' helpers are at hand. | marks.py, pixels.py |
| drivers/built_site.py | A page test couldn't set the scene, since it needs the real clock, the real worker, the browser's history or a system theme. It drives the built site in Chromium. | back.py, contrast.py, steward.py |

drivers/png.py reads the screenshots from both. stylesheets.py only reads the source, so it needs no driver.

Each check is a `unittest` file that begins with `#!`, and runs nothing when it's imported. One that takes minutes is started from slow/, which `stet test` leaves alone.
