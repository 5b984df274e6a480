"""Writes one of the journals in README.md's examples to standard output, given its name: server or lost."""
import struct
import sys
import zlib

CREATED, CHANGED, MOVED_FROM, MOVED_TO, DELETED = range(1, 6)

SERVER = [
    (1, CREATED, 3, 1, "Apollo"),
    (2, CREATED, 4, 3, "plan.txt"),
    # Entries 3 to 5 are lost.
    (6, CREATED, 5, 3, "budget.xls"),
    (7, MOVED_FROM, 3, 1, "Apollo"),
    (8, MOVED_TO, 3, 2, "Apollo 2026"),
    (9, CHANGED, 4, 3, "plan.txt"),
    (10, DELETED, 5, 3, "budget.xls"),
    (11, CREATED, 5, 1, "Gemini"),
    (12, CREATED, 6, 5, "notes.txt"),
]

LOST = [
    (1, CHANGED, 7, 1, "memo.txt"),
    (5, CHANGED, 2, 0, "Archive"),
    (12, CHANGED, 2, 0, "Archive"),
]

out = sys.stdout.buffer
out.write(b"CHGJRNL1")
for sequence, action, item, parent, name in {"server": SERVER, "lost": LOST}[sys.argv[1]]:
    encoded = name.encode()
    body = struct.pack("<BQQQBH", 0xFE, sequence, item, parent, action, len(encoded)) + encoded
    out.write(body + struct.pack("<I", zlib.crc32(body)))
