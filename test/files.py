# Helpers for scripts that read and spoil real files.
import os


def read(path):
    with open(path) as file:
        return file.read()


def write(path, text):
    with open(path, "w") as file:
        file.write(text)


# Returns None if the file is missing.
def read_bytes(path):
    try:
        with open(path, "rb") as file:
            return file.read()
    except FileNotFoundError:
        return None


# Flips a bit of the middle byte, or of the one at `at`. As flash does, this leaves the file's size
# and time as they were, except that an empty file gains a byte.
def flip_bit(path, at=None):
    before = os.stat(path)
    contents = bytearray(read_bytes(path) or b"\0")
    contents[len(contents) // 2 if at is None else at % len(contents)] ^= 1
    with open(path, "r+b") as file:
        file.write(contents)
    os.utime(path, ns=(before.st_atime_ns, before.st_mtime_ns))
