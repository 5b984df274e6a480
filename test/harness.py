"""What the scripts share: writing a server's files as FORMATS.md lays them out, and running the program."""
import json
import os
import struct
import subprocess
import zlib
from typing import NamedTuple

CREATED, CHANGED, MOVED_FROM, MOVED_TO, DELETED = range(1, 6)


def encode(sequence, action, item, parent, name):
    encoded = name.encode()
    body = struct.pack("<BQQQBH", 0xFE, sequence, item, parent, action, len(encoded)) + encoded
    return body + struct.pack("<I", zlib.crc32(body))


def save_journal(path, entries):
    """Each entry is its sequence number, action, item, parent and name."""
    with open(path, "wb") as file:
        file.write(b"CHGJRNL1" + b"".join(encode(*entry) for entry in entries))


def save_snapshot(path, last_entry, rows):
    """Each row is an item's number, parent and name."""
    items = [{"number": number, "parent": parent, "name": name} for number, parent, name in rows]
    with open(path, "w") as file:
        file.write(json.dumps({"last_entry": last_entry, "items": items}))


class Run(NamedTuple):
    stdout: str
    stderr: str
    seconds: float  # Processor time, since the scripts run side by side.

    def lines(self):
        return self.stdout.splitlines()


def run(*arguments, exit_code=0, timeout=None):
    """Runs the built program, which has to end with this exit code."""
    before = os.times()
    done = subprocess.run([os.environ["PROGRAM"], *arguments], capture_output=True, text=True, timeout=timeout)
    after = os.times()
    seconds = after.children_user + after.children_system - before.children_user - before.children_system
    print(f"{seconds:.2f} s:", *arguments)
    assert done.returncode == exit_code, (done.returncode, done.stderr)
    return Run(done.stdout, done.stderr, seconds)
