"""Reads the pixels of a screenshot, from either driver."""
import struct
import zlib


def paeth(left, up, corner):
    guess = left + up - corner
    return min(left, up, corner, key=lambda byte: abs(guess - byte))


def read_png(png, right, bottom):
    """Gives the top left of a screenshot, as rows of (red, green, blue)."""
    width, height, depth, colors = struct.unpack_from(">IIBB", png, 16)
    assert right <= width and bottom <= height, "a match is outside its screenshot"
    step = {(8, 2): 3, (8, 6): 4}[depth, colors]
    at, packed = 8, b""
    while at < len(png):
        size, kind = struct.unpack_from(">I4s", png, at)
        if kind == b"IDAT":
            packed += png[at + 8 : at + 8 + size]
        at += size + 12

    # Each row begins with the number of its filter. A blank pixel on the left saves a special case.
    data, stride = zlib.decompress(packed), 1 + width * step
    rows, above = [], bytes(step + width * step)
    for start in range(0, bottom * stride, stride):
        method, row = data[start], bytearray(step) + data[start + 1 : start + 1 + right * step]
        for i in range(step, len(row)):
            left, up = row[i - step], above[i]
            if method == 4:
                guess = paeth(left, up, above[i - step])
            else:
                guess = (0, left, up, (left + up) // 2)[method]
            row[i] = (row[i] + guess) % 256
        rows.append(list(zip(row[step::step], row[step + 1 :: step], row[step + 2 :: step])))
        above = row
    return rows


def is_white(red, green, blue):
    """Only the ball, its arc and its pointer are whiter than chalk."""
    return min(red, green, blue) >= 250


def has_white(rows):
    return any(is_white(*pixel) for row in rows for pixel in row)
