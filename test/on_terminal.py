"""Helps a script to type into the built program, $PROGRAM, on a pseudo-terminal."""
import fcntl
import os
import pty
import select
import struct
import subprocess
import termios


class Window:
    """The program on a terminal of its own, once it has drawn its first screen. Use it in a `with`."""

    def __init__(self, arguments):
        keyboard, terminal = pty.openpty()
        fcntl.ioctl(terminal, termios.TIOCSWINSZ, struct.pack("4H", 24, 80, 0, 0))
        self.keyboard = open(keyboard, "r+b", buffering=0)
        self.device = os.ttyname(terminal)
        self.drawn = b""
        self.program = subprocess.Popen(
            [os.environ["PROGRAM"], *arguments],
            stdin=terminal,
            stdout=terminal,
            start_new_session=True,
            preexec_fn=lambda: fcntl.ioctl(0, termios.TIOCSCTTY, 0),
        )
        os.close(terminal)
        self.wait_for("$1,000")

    def __enter__(self):
        return self

    def __exit__(self, *_):
        self.program.kill()
        self.close()

    def read(self):
        """Returns false once the program has closed the terminal."""
        assert select.select([self.keyboard], [], [], 60)[0], "it has stopped drawing"
        try:
            piece = self.keyboard.read(65536)
        except OSError:
            return False  # On Linux, this is how a read says so.
        self.drawn += piece
        return bool(piece)

    def wait_for(self, text):
        while text.encode() not in self.drawn:
            assert self.read(), f"it ended before it drew {text}"

    def type(self, keys):
        self.keyboard.write(keys.encode())

    def freeze(self):
        """Makes the terminal take no more output, like a connection that has gone silent."""
        terminal = os.open(self.device, os.O_RDWR | os.O_NOCTTY)
        termios.tcflow(terminal, termios.TCOOFF)
        os.close(terminal)

    def close(self):
        self.keyboard.close()


def run(arguments, keys):
    """Types the keys, which have to quit. Returns the exit code and all that was drawn."""
    with Window(arguments) as window:
        window.type(keys)
        while window.read():
            pass
        return window.program.wait(), window.drawn.decode()
