"""Helps a script to type into the built program, $PROGRAM, on a pseudo-terminal."""
import fcntl
import os
import pty
import select
import struct
import subprocess
import termios


def run(arguments, keys):
    """Types the keys, which have to quit. Returns the exit code and all that was drawn."""
    keyboard, terminal = pty.openpty()
    fcntl.ioctl(terminal, termios.TIOCSWINSZ, struct.pack("4H", 24, 80, 0, 0))
    program = subprocess.Popen([os.environ["PROGRAM"], *arguments], stdin=terminal, stdout=terminal)
    os.close(terminal)

    def read():
        assert select.select([keyboard], [], [], 60)[0], "it has stopped drawing"
        try:
            return os.read(keyboard, 65536)
        except OSError:
            return b""  # On Linux, this is how a read says that the program has closed the terminal.

    try:
        drawn = b""
        while b"$1,000" not in drawn:
            piece = read()
            assert piece, "it ended before it drew anything"
            drawn += piece

        os.write(keyboard, keys.encode())
        while piece := read():
            drawn += piece
        return program.wait(), drawn.decode()
    finally:
        program.kill()
        os.close(keyboard)
