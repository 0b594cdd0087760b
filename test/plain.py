"""README.md's rules, a ray at a time, for the files that example/make.py writes.

Every length is in centimetres.
"""
import array
import csv
import functools
import math
import pathlib
from collections import namedtuple
from fractions import Fraction

Site = namedtuple("Site", "name x y height range")


def centimetres(metres):
    return round(float(metres) * 100)


def read_sites(path):
    rows = csv.DictReader(pathlib.Path(path).read_text().splitlines())
    keys = Site._fields[1:]
    return [Site(row["name"], *(centimetres(row.get(key, 0)) for key in keys)) for row in rows]


@functools.cache
def read_row(line):
    return array.array("i", map(centimetres, line.split()))


def root_up(fraction):
    return math.isqrt(math.ceil(fraction) - 1) + 1 if fraction else 0


def room(mhz, percent, distance, step, steps):
    wavelength = Fraction("299.792458") / mhz * 100
    share = Fraction(percent, 100 * steps)
    return root_up(share**2 * wavelength * distance * step * (steps - step))


class Map:
    def __init__(self, path):
        with open(path) as lines:
            header = dict(next(lines).split() for _ in range(6))
            self.rows = [read_row(line) for line in lines]
        self.west, self.south = centimetres(header["xllcorner"]), centimetres(header["yllcorner"])
        self.cell_size = centimetres(header["cellsize"])

    def cell(self, site):
        rows_below = (site.y - self.south) // self.cell_size
        return (site.x - self.west) // self.cell_size, len(self.rows) - 1 - rows_below

    def height(self, column, row):
        heights = self.rows[min(max(row, 0), len(self.rows) - 1)]
        return heights[min(max(column, 0), len(heights) - 1)]

    def drop(self, cells):
        return (cells * self.cell_size) ** 2 // (2 * 849_466_700)

    def pole(self, mast, cell, height):
        return self.pole_and_obstacle(mast, cell, height)[0]

    def pole_and_obstacle(self, mast, cell, height, mhz=None):
        """The obstacle is in metres from the roof, or None."""
        column, row = self.cell(mast)
        antenna = self.height(column, row) + mast.height
        east, south = cell[0] - column, cell[1] - row
        aside, far = sorted([abs(east), abs(south)])
        if far == 0:
            return 0, None

        distance = root_up((east**2 + south**2) * self.cell_size**2)
        rooms = [room(mhz, 60, distance, step, far) if mhz else 0 for step in range(far + 1)]

        def ground(step, beside):
            x, y = (step, beside) if abs(east) >= abs(south) else (beside, step)
            found = self.height(column + (x if east > 0 else -x), row + (y if south > 0 else -y))
            return found - antenna - self.drop(x) - self.drop(y) + rooms[step]

        count = 1 << (far - 1).bit_length()
        slant = (2 * aside * count + far) // (2 * far)
        top, needed = ground(far, aside) + height, [0] * far
        for step in range(1, far):
            beside, part = divmod(slant * step, count)
            rise = ground(step, beside) * (count - part) + ground(step, beside + 1) * part
            needed[step] = max(needed[step], -(-rise * far // (count * step)) - top)

        # Lines through cells' centers go `turn` cells aside at each step. The one that starts
        # `start` cells aside from the mast meets the ray after start * count / closing steps.
        for turn in (-1, 0, 1):
            closing = slant - turn * count
            whole = abs(closing)
            for number in range(whole // count + 1, -(-far * whole // count)):
                step, part = divmod(number * count, whole)
                beside = (number if closing > 0 else -number) + turn * step
                near, beyond = ground(step, beside), ground(step + 1, beside + turn)
                rise = near * (whole - part) + beyond * part
                needed[step] = max(needed[step], -(-rise * far // (number * count)) - top)

        pole, step = max((pole, step) for step, pole in enumerate(needed))
        return pole, math.ceil(Fraction(distance * (far - step), 100 * far)) if pole else None

    def pole_for_roof(self, mast, roof):
        """Returns None if the roof is out of range."""
        if (roof.x - mast.x) ** 2 + (roof.y - mast.y) ** 2 > mast.range**2:
            return None
        return self.pole(mast, self.cell(roof), roof.height)

    def shade(self, mast, cell, house, max_pole):
        """Counts from 0 for out of range to 3 for in sight."""
        column, row = self.cell(mast)
        if ((cell[0] - column) ** 2 + (cell[1] - row) ** 2) * self.cell_size**2 > mast.range**2:
            return 0
        pole = self.pole(mast, cell, house)
        return 3 if pole == 0 else 2 if pole <= max_pole else 1


def rank(served):
    """Takes each mast's set of customers, and returns the masts in order, with what each adds."""
    left, covered, picks = list(served), set(), []
    while left:
        best = max(left, key=lambda mast: len(served[mast] - covered))
        picks.append((best, len(served[best] - covered)))
        left.remove(best)
        covered |= served[best]
    return picks
