#!/usr/bin/env python3
"""Runs the built program on a large map and on maps at its limits, and checks what it writes."""
import csv
import math
import os
import pathlib
import random
import struct
import subprocess
import sys
import time
import zlib
from fractions import Fraction

import plain

HOUSE, MAX_POLE = 500, 300  # The defaults, in centimetres.
MAKE = pathlib.Path(__file__).resolve().parent.parent / "example" / "make.py"


def run(out, *options, threads=4, masts="masts.csv", roofs="roofs.csv"):
    """Returns the files that the program wrote."""
    command = [os.environ["PROGRAM"], "map.asc", masts, roofs, "--out", out, *options]
    env = {**os.environ, "STET_CORES": str(threads)}
    subprocess.run(command, check=True, env=env, stdout=subprocess.DEVNULL)
    return {path.name: path.read_bytes() for path in pathlib.Path(out).iterdir()}


def rows_of(table):
    return list(csv.DictReader(table.decode().splitlines()))


def check_png(file):
    """Returns its rows of pixels."""
    assert file[:8] == b"\x89PNG\r\n\x1a\n"
    chunks, at = {}, 8
    while at < len(file):
        (size,) = struct.unpack_from(">I", file, at)
        body = file[at + 4 : at + 8 + size]
        assert struct.unpack_from(">I", file, at + 8 + size) == (zlib.crc32(body),)
        chunks[body[:4]] = chunks.get(body[:4], b"") + body[4:]
        at += 12 + size
    width, height = struct.unpack_from(">II", chunks[b"IHDR"])
    pixels = zlib.decompress(chunks[b"IDAT"])
    assert len(pixels) == (width + 1) * height and max(pixels) < len(chunks[b"PLTE"]) // 3
    return [pixels[at + 1 : at + 1 + width] for at in range(0, len(pixels), width + 1)]


def poles_alone(number):
    """Runs one of the masts by itself, and returns each roof's pole or None."""
    header, *masts = pathlib.Path("masts.csv").read_text().splitlines()
    pathlib.Path("alone.csv").write_text(f"{header}\n{masts[number]}\n")
    rows = rows_of(run("alone", "--pixels", "1", masts="alone.csv")["poles.csv"])
    return [plain.centimetres(row["best_pole"]) if row["best_pole"] else None for row in rows]


def check_tables(files, land, masts, roofs):
    """Follows the rays of some roofs, and builds every row again from each mast's own poles.

    Returns each mast's set of roofs.
    """
    poles = {mast.name: poles_alone(number) for number, mast in enumerate(masts)}
    served = {
        name: {roof for roof, pole in enumerate(found) if pole is not None and pole <= MAX_POLE}
        for name, found in poles.items()
    }
    for mast in masts:
        for roof in [*range(0, len(roofs), 500), *sorted(served[mast.name])[:20]]:
            assert poles[mast.name][roof] == land.pole_for_roof(mast, roofs[roof]), (mast, roof)

    picks = plain.rank(served)
    assert picks[1][1] > 0, "more than one mast should serve someone"
    rows = rows_of(files["ranking.csv"])
    ranking = [(row["mast"], int(row["new"]), int(row["alone"])) for row in rows]
    assert ranking == [(name, new, len(served[name])) for name, new in picks]

    def offer(name, roof):
        return (name, "%d.%02d" % divmod(poles[name][roof], 100)) if name else ("", "")

    rows = rows_of(files["poles.csv"])
    assert [row["roof"] for row in rows] == [roof.name for roof in roofs]
    for roof, row in enumerate(rows):
        in_range = [name for name in poles if poles[name][roof] is not None]
        best = min(in_range, key=lambda name: poles[name][roof], default=None)
        ranked = next((name for name, _ in picks if roof in served[name]), None)
        assert (row["best_mast"], row["best_pole"]) == offer(best, roof), row
        assert (row["ranked_mast"], row["ranked_pole"]) == offer(ranked, roof), row
    return served


def check_mounts(plain_files, served):
    """Shares the same roofs among fewer customers, whose rows are far apart."""
    header, *lines = pathlib.Path("roofs.csv").read_text().splitlines()
    places = [(f"Farm {roof % 9000}", "I" * (roof // 9000)) for roof in range(len(lines))]
    with open("mounts.csv", "w") as out:
        out.write(f"{header},mount\n")
        for (name, mount), line in zip(places, lines):
            out.write(f"{name},{line.split(',', 1)[1]},{mount}\n")

    files = run("mounts", roofs="mounts.csv")
    assert all(files[name] == plain_files[name] for name in plain_files if name.endswith(".png"))

    customers = {mast: {places[roof][0] for roof in roofs} for mast, roofs in served.items()}
    picks = plain.rank(customers)
    assert sum(new for _, new in picks) < len(set().union(*served.values()))
    rows = rows_of(files["ranking.csv"])
    ranking = [(row["mast"], int(row["new"]), int(row["alone"])) for row in rows]
    assert ranking == [(name, new, len(customers[name])) for name, new in picks]

    rows = rows_of(files["poles.csv"])
    assert [(row["roof"], row["mount"]) for row in rows] == places
    for roof, (row, before) in enumerate(zip(rows, rows_of(plain_files["poles.csv"]))):
        assert all(row[key] == before[key] for key in ("status", "best_mast", "best_pole")), row
        assert row["ranked_mast"] == next((name for name, _ in picks if roof in served[name]), "")


def check_coverage(file, land, masts):
    """Follows the rays of some pixels around each mast. A pixel is four cells wide."""
    pixels, rng, seen = check_png(file), random.Random(1), set()
    for mast in masts:
        for spread in [20, 200] * 20:
            x, y = (round(rng.gauss(line / 4, spread)) % len(pixels) for line in land.cell(mast))
            shade, cell = pixels[y][x] // 32, (4 * x + 2, 4 * y + 2)
            if shade <= 3:  # The rest are dots and triangles.
                assert shade == max(land.shade(each, cell, HOUSE, MAX_POLE) for each in masts), cell
                seen.add(shade)
    assert seen >= {1, 3}


def check_zones(bare_table, land, masts, roofs):
    """Compares every roof with the run that had zones off, and follows the rays of some."""
    start = time.monotonic()
    files = run("zones", "--mhz", "5800")
    assert time.monotonic() - start < 30, "zones should add about a second"
    assert run("zones-one", "--mhz", "5800", threads=1) == files
    check_png(files["coverage.png"])

    rows, by_name = rows_of(files["poles.csv"]), {mast.name: mast for mast in masts}
    for row, bare in zip(rows, rows_of(bare_table), strict=True):
        was_served = bare["status"] in ("in_sight", "needs_pole")
        assert (row["status"] in ("in_sight", "needs_pole", "grazing")) == was_served, row
        if row["best_mast"]:
            poles = row["best_pole"], row["bare_pole"], bare["best_pole"]
            assert float(poles[0]) >= float(poles[1]) >= float(poles[2]), row

    for status in ("in_sight", "needs_pole", "grazing", "blocked"):
        sample = [(roof, row) for roof, row in zip(roofs, rows) if row["status"] == status][:10]
        assert sample, status
        for roof, row in sample:
            link = by_name[row["best_mast"]], land.cell(roof), roof.height
            pole, obstacle = land.pole_and_obstacle(*link, mhz=5800)
            assert plain.centimetres(row["best_pole"]) == pole, row
            assert plain.centimetres(row["bare_pole"]) == land.pole(*link), row
            assert row["obstacle"] == str(obstacle or ""), row


def large_map():
    subprocess.run([sys.executable, MAKE, ".", "5000", "8", "50000", "20000"], check=True)
    start = time.monotonic()
    files = run("four")
    assert time.monotonic() - start < 30, "25 million cells should take about a second"
    assert run("one", threads=1) == files and run("three", threads=3) == files
    land, masts = plain.Map("map.asc"), plain.read_sites("masts.csv")
    roofs = plain.read_sites("roofs.csv")
    served = check_tables(files, land, masts, roofs)
    check_mounts(files, served)
    check_zones(files["poles.csv"], land, masts, roofs)
    check_coverage(files["coverage.png"], land, masts)
    os.remove("map.asc")

    assert len(files) == 11
    for name, contents in files.items():
        if name.endswith(".png"):
            check_png(contents)

    poles = rows_of(files["poles.csv"])
    for pick in rows_of(files["ranking.csv"]):
        assert int(pick["new"]) == sum(roof["ranked_mast"] == pick["mast"] for roof in poles)


def longest_map():
    """The longest side and range, with the deepest ground hidden by the highest."""
    side, cell = 262_144, Fraction("3.8")
    line = " ".join(["-20000", "20000"] + ["-20000"] * (side - 2)) + "\n"
    header = f"ncols {side} nrows 3 xllcorner 0 yllcorner 0 cellsize 3.8\n"
    pathlib.Path("map.asc").write_text(header + line * 3)
    pathlib.Path("masts.csv").write_text("name,x,y,height,range\nLow,0,0,0,1000000\n")
    x = float(cell * (side - 1))
    pathlib.Path("roofs.csv").write_text(f"name,x,y,height\nA,{x},0,0\nB,{x},11,20000\n")

    def drop(cells):
        return math.floor((cell * cells) ** 2 / (2 * 8_494_667) * 100)

    files = run("long", "--max-pole", "20000", "--house", "20000", "--pixels", "32768")
    pole = 4_000_000 * (side - 1) + drop(side - 1)
    found = [Fraction(roof["best_pole"]) * 100 for roof in rows_of(files["poles.csv"])]
    assert found == [pole, pole - 2_000_000], found
    check_png(files["coverage.png"])

    # The widest zone, where the first step's room counts 262,143 times over.
    files = run("long", "--mhz", "100", "--clearance", "100")
    row = rows_of(files["poles.csv"])[0]
    room = plain.room(100, 100, int(cell * 100) * (side - 1), 1, side - 1)
    assert Fraction(row["best_pole"]) * 100 == pole + room * (side - 1), row
    assert Fraction(row["bare_pole"]) * 100 == pole, row
    assert int(row["obstacle"]) == math.ceil(cell * (side - 2)), row


large_map()
longest_map()
