#!/usr/bin/env python3
"""Runs the built program on fine maps of open country, where hardly any ground is in shadow."""
import csv
import math
import os
import pathlib
import random
import subprocess

import plain

SIDE = 20_000  # cells of 1 m


def write_map(lines):
    """Repeats these rows, from the north."""
    with open("map.asc", "w") as out:
        out.write(f"ncols {SIDE}\nnrows {SIDE}\nxllcorner 0\nyllcorner 0\n")
        out.write("cellsize 1\nNODATA_value -9999\n")
        out.writelines(lines[row % len(lines)] for row in range(SIDE))


def scatter(path, count, height):
    rng = random.Random(count)
    with open(path, "w") as out:
        out.write("name,x,y,height,range\n")
        for number in range(count):
            out.write(f"S{number},{rng.randrange(SIDE)},{rng.randrange(SIDE)},{height},15000\n")
    return plain.read_sites(path)


def check_run(land, masts, roofs, mhz, seconds):
    """Gives the run a limit that's several times what it needs, and follows some roofs' rays."""
    command = [os.environ["PROGRAM"], "map.asc", "masts.csv", "roofs.csv", "--out", "out"]
    options = ["--mhz", str(mhz)] if mhz else []
    subprocess.run(command + options, check=True, stdout=subprocess.DEVNULL, timeout=seconds)

    rows = list(csv.DictReader(pathlib.Path("out/poles.csv").read_text().splitlines()))
    by_name = {mast.name: mast for mast in masts}
    for roof, row in list(zip(roofs, rows, strict=True))[:: len(roofs) // 8]:
        for kind in ("best", "ranked"):
            if row[f"{kind}_mast"]:
                link = by_name[row[f"{kind}_mast"]], land.cell(roof), roof.height
                pole, obstacle = land.pole_and_obstacle(*link, mhz=mhz)
                assert plain.centimetres(row[f"{kind}_pole"]) == pole, row
                assert not mhz or kind == "ranked" or row["obstacle"] == str(obstacle or ""), row


def level_ground(roofs):
    write_map(["0 " * SIDE + "\n"])
    land, masts = plain.Map("map.asc"), scatter("masts.csv", 40, 20)
    for mhz, seconds in [(None, 30), (5800, 60), (900, 100)]:
        check_run(land, masts, roofs, mhz, seconds)


def rolling_ground(roofs):
    """The ground rolls 2 m up and down. It hides nothing from a tall mast, and much from a low one."""
    period = 500
    wave = [math.sin(2 * math.pi * at / period) for at in range(period)]
    write_map(["".join(f"{2 * x * y:.1f} " for x in wave) * (SIDE // period) + "\n" for y in wave])
    land = plain.Map("map.asc")
    for count, height, mhz in [(40, 20, None), (40, 6, None), (6, 20, 900), (6, 6, 5800)]:
        check_run(land, scatter("masts.csv", count, height), roofs, mhz, 45)


all_roofs = scatter("roofs.csv", 200_000, 5)
level_ground(all_roofs)
rolling_ground(all_roofs)
os.remove("map.asc")
