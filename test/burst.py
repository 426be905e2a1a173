#!/usr/bin/env python3
"""Types 40 pins ahead, with a stock so large that they take seconds, and watches the pins file."""
import os
import select
import signal
import time
from pathlib import Path

from driver import Run

DESIGNS, PINS = 20_000, 40
DETAILS = " size 140 x 140\n glaze glossy\n"
Path("stock.txt").write_text(
    "color w white\n" + "".join(f"tile d{n}\n copies 1\n{DETAILS} ww\n ww\n" for n in range(DESIGNS))
)
Path("panel.txt").write_text(
    "title Cloister\nsize 140 x 140\nglaze glossy\nlayout\n" + (" _" * 34 + "\n") * 34
)


def next_count(run, count):
    """Waits for the pins file to have more pins than this, and returns how many it has."""
    deadline = time.monotonic() + 50
    while time.monotonic() < deadline:
        if select.select([run.keyboard], [], [], 0.01)[0]:
            os.read(run.keyboard, 1 << 16)
        saved = Path("p.pins").read_text().count("pin ") if Path("p.pins").exists() else 0
        if saved > count:
            return saved
    raise AssertionError(f"the file stayed at {count} pins")


with Run("stock.txt", "panel.txt", "--pins", "p.pins") as run:
    run.press("", "0 of")
    run.press("\r\rn" * PINS)
    first = next_count(run, 0)
    assert first < PINS, "nothing was saved until the last key had been handled"
    assert next_count(run, first) < PINS

    # It stops in good order, and isn't cut off while it works through the rest of the keys.
    assert run.close_terminal() == -signal.SIGHUP
    assert "grace period" not in run.errors()
