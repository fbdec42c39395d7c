import os


def checkpoint(name):
    """Tells the examiner where this copy is, and waits for permission to go on.

    It does nothing when the program runs by itself.
    """
    if "EXAMINER_COPY" in os.environ:
        os.write(7, f"{name}\n".encode())
        os.read(8, 1)
