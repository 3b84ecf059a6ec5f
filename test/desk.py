"""Runs the built program, PROGRAM, on a terminal of its own. The scripts here share it."""
import fcntl
import os
import re
import select
import struct
import subprocess
import termios
import time


class Desk:
    def __init__(self, *arguments, zone="UTC0"):
        self.terminal, child_end = os.openpty()
        fcntl.ioctl(child_end, termios.TIOCSWINSZ, struct.pack("HHHH", 40, 110, 0, 0))
        self.process = subprocess.Popen(
            [os.environ["PROGRAM"], *arguments],
            stdin=child_end, stdout=child_end, stderr=child_end,
            env={**os.environ, "TERM": "xterm-256color", "TZ": zone},
        )
        os.close(child_end)

    def __enter__(self):
        return self

    def __exit__(self, *_):
        self.process.kill()
        self.process.wait()
        os.close(self.terminal)

    def press(self, keys):
        os.write(self.terminal, keys.encode())

    def read(self):
        """Returns what it has drawn within a moment, or None if it has ended."""
        if not select.select([self.terminal], [], [], 0.1)[0]:
            return b""
        try:
            return os.read(self.terminal, 1 << 16) or None
        except OSError:
            return None

    def wait_for(self, text):
        """Waits until the text is drawn. Only changes are sent, so Ctrl-L asks for all of it."""
        output, deadline = b"", time.monotonic() + 60
        while True:
            plain = re.sub(r"(\x1b\[[0-9;?]*[A-Za-z]|\s)+", " ", output.decode(errors="replace"))
            if text in plain:
                return
            more = self.read()
            assert more is not None and time.monotonic() < deadline, f"no {text!r} in {plain[-3000:]}"
            if not more and output:
                self.press("\x0c")
            output += more

    def wait_for_exit(self):
        # It can't end while the terminal's buffer is full.
        deadline = time.monotonic() + 60
        while self.read() is not None:
            assert time.monotonic() < deadline, "it didn't end"
        return self.process.wait(10)
