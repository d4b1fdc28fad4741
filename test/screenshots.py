"""Takes screenshots and reads their pixels, for the scripts beside this."""
import itertools
import json
import re
import struct
import subprocess
import zlib


def photograph(*poses):
    """Runs lines of Stet in poses.tests, and gives each match's picture's name and its pixels."""
    command = ["stet", "eval", "site/src/poses.tests", "--json", "--for", "10m", *poses]
    run = subprocess.run(command, capture_output=True, text=True)
    assert run.returncode == 0, run.stdout + run.stderr
    report = json.loads(run.stdout)
    assert len(report["lines"]) == len(poses), report
    for line in report["lines"]:
        [case] = line["cases"]
        matches = re.findall(r"<([\w-]+) ([-\d. ]+)>", "".join(case["results"]))
        assert case["ending"] == "finished" and matches, line
        for name, group in itertools.groupby(matches, key=lambda match: match[0]):
            boxes = [[round(float(number)) for number in box.split()] for _, box in group]
            right, bottom = max(x + w for x, _, w, _ in boxes), max(y + h for _, y, _, h in boxes)
            with open(f"tmp/screenshots/{name}.png", "rb") as file:
                rows = read_png(file.read(), right, bottom)
            for x, y, width, height in boxes:
                assert x >= 0 and y >= 0, f"a match is outside {name}"
                yield name, [row[x : x + width] for row in rows[y : y + height]]


def paeth(left, up, corner):
    guess = left + up - corner
    return min(left, up, corner, key=lambda byte: abs(guess - byte))


def read_png(png, right, bottom):
    """Gives the top left of a screenshot, as rows of (red, green, blue)."""
    width, height, depth, colors = struct.unpack_from(">IIBB", png, 16)
    assert right <= width and bottom <= height, "a match is outside its screenshot"
    step = {(8, 2): 3, (8, 6): 4}[depth, colors]
    at, packed = 8, b""
    while at < len(png):
        size, kind = struct.unpack_from(">I4s", png, at)
        if kind == b"IDAT":
            packed += png[at + 8 : at + 8 + size]
        at += size + 12

    # Each row begins with the number of its filter. A blank pixel on the left saves a special case.
    data, stride = zlib.decompress(packed), 1 + width * step
    rows, above = [], bytes(step + width * step)
    for start in range(0, bottom * stride, stride):
        method, row = data[start], bytearray(step) + data[start + 1 : start + 1 + right * step]
        for i in range(step, len(row)):
            left, up = row[i - step], above[i]
            if method == 4:
                guess = paeth(left, up, above[i - step])
            else:
                guess = (0, left, up, (left + up) // 2)[method]
            row[i] = (row[i] + guess) % 256
        rows.append(list(zip(row[step::step], row[step + 1 :: step], row[step + 2 :: step])))
        above = row
    return rows


def has_white(rows):
    """Only the ball, its arc and its pointer are whiter than chalk."""
    return any(min(pixel) >= 250 for row in rows for pixel in row)
