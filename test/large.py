#!/usr/bin/env python3
"""Runs the built program, $PROGRAM, on a warehouse of tiles and a whole wall, with its output
redirected, and checks the pull list. It prints how long each step takes."""
import random
import time

from driver import Run

DESIGNS, GRID, SIDE, COPIES = 5000, 12, 60, 3
random.seed(1)


def grid():
    """Every tile has a white rim, so that every design fits every gap at all four turns."""
    inner = ["w" + "".join(random.choices("wby", k=GRID - 2)) + "w" for _ in range(GRID - 2)]
    return "".join(f"  {row}\n" for row in ["w" * GRID, *inner, "w" * GRID])


def write_files():
    """Half of the wall is missing, and the gaps in its lower half are pinned already."""
    with open("stock.txt", "w") as file:
        file.write("color w white\ncolor b navy\ncolor y gold\n")
        for design in range(DESIGNS):
            file.write(f"tile d{design}\n  copies {COPIES}\n  size 140 x 140\n  glaze glossy\n{grid()}")

    with open("panel.txt", "w") as file:
        file.write(f"title Cloister\nsize 140 x 140\nglaze glossy\ntile t\n{grid()}layout\n")
        file.write(("  " + "_ _ t t " * (SIDE // 4) + "\n") * SIDE)

    letters = [chr(65 + n) for n in range(26)]
    columns = (letters + [first + second for first in letters for second in letters])[:SIDE]
    gaps = [
        f"{column}{row + 1}"
        for row in range(SIDE // 2, SIDE)
        for at, column in enumerate(columns)
        if at % 4 < 2
    ]
    with open("wall.pins", "w") as file:
        file.writelines(f"pin {gap} 0 d{DESIGNS - 1 - at}\n" for at, gap in enumerate(gaps))
    return len(gaps)


def add_a_first_design():
    with open("stock.txt") as file:
        stock = file.read()
    with open("stock.txt", "w") as file:
        file.write(f"tile new\n  copies 1\n  size 140 x 140\n  glaze glossy\n{grid()}{stock}")


def press(keys, expected):
    began = time.monotonic()
    run.press(keys, expected)
    print(f"{keys!r}: {time.monotonic() - began:.2f} s")


already_pinned = write_files()
with Run("stock.txt", "panel.txt", "--pins", "wall.pins") as run:
    press("", f"A1  {4 * DESIGNS:,} choices")
    for count in range(1, COPIES + 2):
        press("\r", "Glaze")
        press("\rn", f"{already_pinned + count} of")
    add_a_first_design()
    press("r", f"{4 * DESIGNS:,} choices")  # It makes up for the one that ran out.
    press("p", "Leaves")
    run.press("q")
    assert run.finish() == 0

# The best design was pinned until it ran out, and then the next. Both kept their pins through r.
with open("list.txt") as file:
    pulls = [line.split()[2:4] for line in file if line.startswith("[ ]")]
assert pulls[:2] == [[str(COPIES), "d0"], ["1", "d1"]], pulls[:2]
assert len(pulls) == already_pinned + 2
