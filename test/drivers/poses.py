"""Poses the page as a page test would, and gives the pixels of its parts."""
import itertools
import json
import re
import subprocess

from .png import read_png


def photograph(*poses):
    """Runs lines of Stet in poses.tests, and gives each match's picture's name and its pixels."""
    command = ["stet", "eval", "site/src/poses.tests", "--json", "--for", "10m", *poses]
    run = subprocess.run(command, capture_output=True, text=True)
    assert run.returncode == 0, run.stdout + run.stderr
    report = json.loads(run.stdout)
    assert len(report["lines"]) == len(poses), report
    for line in report["lines"]:
        [case] = line["cases"]
        matches = re.findall(r"<([\w-]+) ([-\d. ]+)>", "".join(case["results"]))
        assert case["ending"] == "finished" and matches, line
        for name, group in itertools.groupby(matches, key=lambda match: match[0]):
            boxes = [[round(float(number)) for number in box.split()] for _, box in group]
            right, bottom = max(x + w for x, _, w, _ in boxes), max(y + h for _, y, _, h in boxes)
            with open(f"tmp/screenshots/{name}.png", "rb") as file:
                rows = read_png(file.read(), right, bottom)
            for x, y, width, height in boxes:
                assert x >= 0 and y >= 0, f"a match is outside {name}"
                yield name, [row[x : x + width] for row in rows[y : y + height]]
