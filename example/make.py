"""Makes up hills, masts and roofs, and writes map.asc, masts.csv and roofs.csv.

usage: make.py FOLDER [CELLS_ON_A_SIDE MASTS ROOFS RANGE_IN_METRES]
"""
import pathlib
import random
import sys

CELL = 10  # metres
TILE = 512  # A larger map repeats the same hills, which keeps this script quick.
WEST, SOUTH = 400_000, 5_600_000


def noise(rng, period, height):
    """Returns a tile of smooth bumps, whose opposite edges match."""
    count = TILE // period
    knots = [[rng.random() * height for _ in range(count)] for _ in range(count)]
    blends = []
    for i in range(TILE):
        t = i % period / period
        blends.append((i // period, (i // period + 1) % count, t * t * (3 - 2 * t)))
    lines = [[line[a] + (line[b] - line[a]) * t for a, b, t in blends] for line in knots]
    return [[p + (q - p) * t for p, q in zip(lines[a], lines[b])] for a, b, t in blends]


def main(folder, side=TILE, masts=6, roofs=400, reach=2500):
    rng = random.Random(7)
    layers = [noise(rng, period, period**1.2 / 2) for period in (128, 64, 32, 16, 8, 4)]
    tile = [[100 + sum(cell) for cell in zip(*rows)] for rows in zip(*layers)]
    words = [[f"{height:.2f}" for height in row] for row in tile]
    lines = [" ".join((row * (side // TILE + 1))[:side]) + "\n" for row in words]

    def position(column, row):
        return f"{WEST + (column + 0.5) * CELL:.1f},{SOUTH + (side - row - 0.5) * CELL:.1f}"

    def anywhere():
        return rng.randrange(side), rng.randrange(side)

    folder.mkdir(parents=True, exist_ok=True)
    with open(folder / "map.asc", "w") as out:
        out.write(f"ncols {side}\nnrows {side}\nxllcorner {WEST}\nyllcorner {SOUTH}\n")
        out.write(f"cellsize {CELL}\nNODATA_value -9999\n")
        out.writelines(lines[row % TILE] for row in range(side))

    with open(folder / "masts.csv", "w") as out:
        out.write("name,x,y,height,range\n")
        for number in range(1, masts + 1):
            sites = [anywhere() for _ in range(4)]
            highest = max(sites, key=lambda at: tile[at[1] % TILE][at[0] % TILE])
            out.write(f"Hill {number},{position(*highest)},20,{reach}\n")

    with open(folder / "roofs.csv", "w") as out:
        out.write("name,x,y,height\n")
        villages = [anywhere() for _ in range(12)]
        for number in range(1, roofs + 1):
            village = rng.choice(villages)
            at = [rng.gauss(middle, side / 30) % (side - 1) for middle in village]
            out.write(f"House {number},{position(*at)},{rng.uniform(3, 8):.1f}\n")


main(pathlib.Path(sys.argv[1]), *map(int, sys.argv[2:]))
