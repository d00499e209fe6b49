#!/usr/bin/env python3
"""Reads the package's PNG with Python's zlib, and compares it with the picture's own pixels."""
import struct
import subprocess
import tempfile
import zlib


def check(rest, expected_width, data_chunks):
    assert rest.startswith(b"\x89PNG\r\n\x1a\n")
    rest, names, chunks = rest[8:], [], {}
    while b"IEND" not in chunks:
        end = 8 + int.from_bytes(rest[:4], "big")
        assert zlib.crc32(rest[4:end]) == int.from_bytes(rest[end:end + 4], "big")
        names.append(rest[4:8])
        chunks[rest[4:8]] = chunks.get(rest[4:8], b"") + rest[8:end]
        rest = rest[end + 4:]

    width, height, *form = struct.unpack(">II5B", chunks[b"IHDR"])
    assert names == [b"IHDR"] + [b"IDAT"] * data_chunks + [b"IEND"]
    assert width == expected_width and form == [8, 2, 0, 0, 0]

    filtered, stride = zlib.decompress(chunks[b"IDAT"]), 1 + 3 * width
    assert len(filtered) == height * stride
    line, pixels = bytes(3 * width), bytearray()
    for at in range(0, len(filtered), stride):
        assert filtered[at] == 2
        line = bytes((a + b) % 256 for a, b in zip(line, filtered[at + 1:at + stride]))
        for x in range(width):
            pixels += line[3 * x:3 * x + 3] + b"\xff"

    assert pixels == rest


with tempfile.TemporaryDirectory() as folder:
    program = f"{folder}/png_sample"
    subprocess.run(["stet", "build", "tests/png_sample.stet", "-o", program], check=True)
    check(subprocess.check_output([program]), 311, data_chunks=1)
    check(subprocess.check_output([program, "noise"]), 1500, data_chunks=2)
