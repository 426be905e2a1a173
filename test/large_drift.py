#!/usr/bin/env python3
"""Runs the built program, $PROGRAM, on a warehouse of tiles and a whole wall with the widest drift,
and looks at a gap's near misses. It prints how long each step takes."""
import random
import time

from driver import Run

DESIGNS, GRID, SIDE = 5000, 12, 60
random.seed(1)


def grid(rim):
    """The rim's two colors alternate, as on a chessboard."""

    def cell(row, column):
        is_on_rim = {row, column} & {0, GRID - 1}
        return rim[(row + column) % 2] if is_on_rim else random.choice("wby")

    return "".join(f"  {''.join(cell(row, at) for at in range(GRID))}\n" for row in range(GRID))


def press(keys, expected):
    began = time.monotonic()
    run.press(keys, expected)
    print(f"{keys!r}: {time.monotonic() - began:.2f} s")


# Against the wall's checkered rims, half the designs agree or drift at each turn, and half clash.
with open("checkered-stock.txt", "w") as file:
    file.write("color w white\ncolor b navy\ncolor y gold\n")
    for design in range(DESIGNS):
        file.write(f"tile d{design}\n  copies 1\n  size 140 x 140\n  glaze glossy\n")
        file.write(grid("ww" if design % 2 else "wb"))

with open("checkered-panel.txt", "w") as file:
    file.write(f"title Cloister\nsize 140 x 140\nglaze glossy\ndrift 3\ntile t\n{grid('wb')}layout\n")
    file.write(("  " + "_ t " * (SIDE // 2) + "\n") * SIDE)

with Run("checkered-stock.txt", "checkered-panel.txt", output="checkered-list.txt") as run:
    press("", f"A1  {2 * DESIGNS:,} choices")
    press("\r", "Glaze")
    press("m", f"{GRID // 2} cells clash at B1")
    press("\r", "breaks")
    press("m\x1b[F\r", "1 of 1,800")
    run.press("q")
    assert run.finish() == 0

# The last candidate is the last checkered design, turned so that every cell of its joint drifts.
with open("checkered-list.txt") as file:
    rows = [" ".join(line.split()) for line in file if "°" in line]
assert rows == [f"A1 d{DESIGNS - 2} 180° no edge confirms it, {GRID} cells drift at B1"], rows
