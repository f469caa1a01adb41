"""Runs the built program, $PROGRAM, on a pseudo-terminal, for the scripts beside this file."""
import fcntl
import os
import pty
import select
import struct
import subprocess
import termios

PATIENCE_SECONDS = 60


class Program:
    def __init__(self, *arguments):
        self.keyboard, terminal = pty.openpty()
        fcntl.ioctl(terminal, termios.TIOCSWINSZ, struct.pack("4H", 24, 100, 0, 0))
        command = [os.environ["PROGRAM"], *arguments]
        self.process = subprocess.Popen(command, stdin=terminal, stdout=terminal)
        os.close(terminal)

    def read(self):
        """Returns nothing once the program has closed the terminal."""
        if not select.select([self.keyboard], [], [], PATIENCE_SECONDS)[0]:
            self.process.kill()
            raise TimeoutError("the program didn't draw what was expected")
        try:
            return os.read(self.keyboard, 65536)
        except OSError:
            return b""

    def press(self, keys, expected):
        """Types the keys, and waits for the text. Ctrl-L has the whole screen drawn again."""
        os.write(self.keyboard, keys.encode() + (b"\x0c" if keys else b""))
        output = b""
        while expected.encode() not in output:
            more = self.read()
            assert more, f"it ended without showing {expected!r}"
            output += more

    def quit(self):
        os.write(self.keyboard, b"q")
        while self.read():
            pass
        assert self.process.wait() == 0

    def hang_up(self):
        """Closes the terminal, as closing its window does."""
        os.close(self.keyboard)
        self.process.wait(PATIENCE_SECONDS)
