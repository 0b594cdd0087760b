#!/usr/bin/env python3
"""Runs the built program on a large map and on maps at its limits, and checks what it writes."""
import csv
import math
import os
import pathlib
import struct
import subprocess
import sys
import time
import zlib
from fractions import Fraction

MAKE = pathlib.Path(__file__).resolve().parent.parent / "example" / "make.py"


def run(out, *options, threads=4):
    """Returns the files that the program wrote."""
    command = [os.environ["PROGRAM"], "map.asc", "masts.csv", "roofs.csv", "--out", out, *options]
    env = {**os.environ, "STET_CORES": str(threads)}
    subprocess.run(command, check=True, env=env, stdout=subprocess.DEVNULL)
    return {path.name: path.read_bytes() for path in pathlib.Path(out).iterdir()}


def rows_of(table):
    return list(csv.DictReader(table.decode().splitlines()))


def check_png(file):
    assert file[:8] == b"\x89PNG\r\n\x1a\n"
    chunks, at = {}, 8
    while at < len(file):
        (size,) = struct.unpack_from(">I", file, at)
        body = file[at + 4 : at + 8 + size]
        assert struct.unpack_from(">I", file, at + 8 + size) == (zlib.crc32(body),)
        chunks[body[:4]] = chunks.get(body[:4], b"") + body[4:]
        at += 12 + size
    width, height = struct.unpack_from(">II", chunks[b"IHDR"])
    pixels = zlib.decompress(chunks[b"IDAT"])
    assert len(pixels) == (width + 1) * height and max(pixels) < len(chunks[b"PLTE"]) // 3


def large_map():
    subprocess.run([sys.executable, MAKE, ".", "5000", "8", "50000", "20000"], check=True)
    start = time.monotonic()
    files = run("four")
    assert time.monotonic() - start < 30, "25 million cells should take about a second"
    assert run("one", threads=1) == files and run("three", threads=3) == files
    os.remove("map.asc")

    assert len(files) == 11
    for name, contents in files.items():
        if name.endswith(".png"):
            check_png(contents)

    poles = rows_of(files["poles.csv"])
    for pick in rows_of(files["ranking.csv"]):
        assert int(pick["new"]) == sum(roof["ranked_mast"] == pick["mast"] for roof in poles)


def longest_map():
    """The longest side and range, with the deepest ground hidden by the highest."""
    side, cell = 262_144, Fraction("3.8")
    line = " ".join(["-20000", "20000"] + ["-20000"] * (side - 2)) + "\n"
    header = f"ncols {side} nrows 3 xllcorner 0 yllcorner 0 cellsize 3.8\n"
    pathlib.Path("map.asc").write_text(header + line * 3)
    pathlib.Path("masts.csv").write_text("name,x,y,height,range\nLow,0,0,0,1000000\n")
    x = float(cell * (side - 1))
    pathlib.Path("roofs.csv").write_text(f"name,x,y,height\nA,{x},0,0\nB,{x},11,20000\n")

    def drop(cells):
        return math.floor((cell * cells) ** 2 / (2 * 8_494_667) * 100)

    files = run("long", "--max-pole", "20000", "--house", "20000", "--pixels", "32768")
    pole = 4_000_000 * (side - 1) + drop(side - 1)
    found = [Fraction(roof["best_pole"]) * 100 for roof in rows_of(files["poles.csv"])]
    assert found == [pole, pole - 2_000_000], found
    check_png(files["coverage.png"])


large_map()
longest_map()
