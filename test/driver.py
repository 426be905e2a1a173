"""Runs the built program, $PROGRAM, on a terminal of its own, for the scripts beside this file."""
import fcntl
import os
import pty
import select
import struct
import subprocess
import tempfile
import termios


def own_the_terminal():
    os.setsid()
    fcntl.ioctl(0, termios.TIOCSCTTY, 0)


class Run:
    """Its standard output is added to the file `output`, and its standard error is kept."""

    def __init__(self, *arguments, output="list.txt"):
        self.keyboard, terminal = pty.openpty()
        fcntl.ioctl(terminal, termios.TIOCSWINSZ, struct.pack("4H", 50, 160, 0, 0))
        self.error_file = tempfile.TemporaryFile("w+")
        with open(output, "a") as file:
            self.process = subprocess.Popen(
                [os.environ["PROGRAM"], *arguments],
                stdin=terminal,
                stdout=file,
                stderr=self.error_file,
                preexec_fn=own_the_terminal,
            )
        os.close(terminal)

    def __enter__(self):
        return self

    def __exit__(self, *_):
        self.process.kill()

    def press(self, keys, expected=""):
        """Types the keys, and waits for the text to be drawn."""
        os.write(self.keyboard, keys.encode())
        seen = b""
        while expected.encode() not in seen:
            assert select.select([self.keyboard], [], [], 30)[0], f"{expected!r} wasn't shown"
            seen += os.read(self.keyboard, 1 << 16)

    def read_to_end(self):
        seen = b""
        try:
            while True:
                assert select.select([self.keyboard], [], [], 30)[0], "it didn't end"
                drawn = os.read(self.keyboard, 1 << 16)
                if not drawn:
                    return seen
                seen += drawn
        except OSError:
            return seen  # On Linux, this is how a read says that the program has closed the terminal.

    def finish(self):
        """Waits for the end, and returns the exit code."""
        self.read_to_end()
        return self.process.wait(60)

    def close_terminal(self):
        os.close(self.keyboard)
        return self.process.wait(60)

    def errors(self):
        self.error_file.seek(0)
        return self.error_file.read()
