"""Runs the built program, $PROGRAM, on a pseudo-terminal."""
import fcntl
import json
import os
import pty
import select
import struct
import subprocess
import termios
import time


def line(date, kind, product, **fields):
    return json.dumps({"date": str(date), "type": kind, "product": product, **fields}) + "\n"


class RunningBoard:
    def __init__(self, *arguments):
        self.keyboard, terminal = pty.openpty()
        fcntl.ioctl(terminal, termios.TIOCSWINSZ, struct.pack("4H", 30, 120, 0, 0))
        self.program = subprocess.Popen(
            [os.environ["PROGRAM"], *arguments], stdin=terminal, stdout=terminal
        )
        os.close(terminal)

    def __enter__(self):
        return self

    def __exit__(self, *_):
        self.program.kill()
        self.program.wait()

    def press(self, keys):
        os.write(self.keyboard, keys.encode())

    def wait_for(self, text, seconds=60):
        """Only changes are drawn, so this asks for the whole screen with Ctrl-L when it's quiet."""
        deadline = time.monotonic() + seconds
        output = b""
        while text.encode() not in output:
            assert time.monotonic() < deadline, f"it didn't show {text!r}: {output[-4000:]!r}"
            if select.select([self.keyboard], [], [], 0.2)[0]:
                output += os.read(self.keyboard, 65536)
            elif output:
                self.press("\x0c")

    def quit(self):
        self.press("q")
        try:
            while os.read(self.keyboard, 65536):
                pass
        except OSError:
            pass  # On Linux, this is how a read says that the program has closed the terminal.
        assert self.program.wait() == 0
