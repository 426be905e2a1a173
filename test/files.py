#!/usr/bin/env python3
"""Tries what the simulated machine leaves out: the limits in package.stet, a terminal that really
closes, links, and output that's sent to a file."""
import os
import shutil
from pathlib import Path

from driver import Run

for sample in (Path(__file__).parent.parent / "samples").iterdir():
    shutil.copy(sample, ".")

ONE_PIN = "panel Stair at Rua das Flores\npin B2 0 estrela\n"


def start(pins, **options):
    return Run("stock.txt", "panel.txt", "--pins", pins, **options)


def close_the_terminal_after_an_edit(pins, unsaved):
    pins.write_text(ONE_PIN)
    with start(pins) as run:
        run.press("", "1 of 5")
        pins.write_text(ONE_PIN + "# note\n")
        run.press("\r\r", "2 of 5")
        assert run.close_terminal() == 1
        assert f"{unsaved}," in run.errors()
    assert pins.read_text() == ONE_PIN + "# note\n"
    assert Path(unsaved).read_text() == ONE_PIN + "pin C2 90 estrela\n"


Path("jobs/stair").mkdir(parents=True)
for path in [Path("p.pins"), Path("jobs/stair/p.pins").absolute()]:
    close_the_terminal_after_an_edit(path, f"{path}.unsaved")
    close_the_terminal_after_an_edit(path, f"{path}.unsaved-2")


# A save replaces the file that a symbolic link leads to, so a hard link keeps the old pins.
private = Path("private.pins")
private.write_text("pin B2 0 estrela\n")
private.chmod(0o600)
Path("linked.pins").symlink_to(private)
os.link(private, "old.pins")
with start("linked.pins") as run:
    run.press("", "1 of 5")
    run.press("\r\rq")
    assert run.finish() == 0
assert Path("linked.pins").is_symlink() and private.stat().st_mode & 0o777 == 0o600
assert private.read_text() == ONE_PIN + "pin C2 90 estrela\n"
assert Path("old.pins").read_text() == "pin B2 0 estrela\n"


def expect_refusal(pins, output):
    before = Path(output).read_text()
    with start(pins, output=output) as run:
        assert run.read_to_end() == b"", "the screen opened"
        assert run.finish() == 1
        assert run.errors() == "tilegap: the pull list and the pins would go to one file\n"
    assert Path(output).read_text() == before


Path("x").touch()
Path("soft").symlink_to("x")
os.link("x", "hard")
for contents in ["", ONE_PIN]:  # As the shell leaves it after > and after >>.
    Path("x").write_text(contents)
    for pins in ["x", "jobs/../x", "soft", "hard", "/dev/stdout"]:
        expect_refusal(pins, "./x")


# An editor may save by renaming a new file over the old one.
with Run("stock.txt", "panel.txt") as run:
    run.press("", "0 of 5")
    Path("new.txt").write_text(Path("stock.txt").read_text().split("tile folha")[0])
    os.rename("new.txt", "stock.txt")
    run.press("r", "B2  4 choices")

    # Nobody writes to this pipe.
    os.remove("stock.txt")
    os.mkfifo("stock.txt")
    run.press("r", "device")
    os.remove("stock.txt")
    run.press("q")
    assert run.finish() == 0
