#!/usr/bin/env python3
"""Measures how far apart the MAKE line's two numbers are on drawn orders, for README.md.

Run it as `slow/drawn_orders.py tmp/main`. It fails if a run takes more than 30 seconds, or if a
list that's been added to the stock gets no plan, or one with a thin carton. Any further arguments,
such as `--min-fill 6`, are passed to each run. That option doubles the searches, so it gets 60
seconds.
"""
import os
import random
import re
import subprocess
import sys
import tempfile
import time
from concurrent.futures import ThreadPoolExecutor
from pathlib import Path

SECONDS = 60 if "--min-fill" in sys.argv else 30
SIZES = "XS S M L XL XXL".split()
COLORS = "Navy White Red Olive".split()
LEVELS = [
    "", "color", "size", "color size", "assortment", "destination", "destination color",
    "destination size", "destination color size", "destination assortment",
]


def factory_mixes(rng):
    """Up to ten assortments: a mix for each color, a few more, and at least two single sizes."""
    colors, sizes = COLORS[:rng.randint(2, 4)], SIZES[:rng.randint(4, 6)]
    mixes = []
    for at in range(rng.randint(len(colors), 7)):
        mix = {}
        for color in colors[at:at + 1] or rng.sample(colors, rng.choice([1, 1, 2])):
            mix.update({(color, size): 1 for size in sizes})
            for _ in range(rng.choice([8, 10, 12, 12, 16, 18]) - len(sizes)):
                mix[color, sizes[int(rng.triangular(0, len(sizes)))]] += 1
        mixes.append(mix)
    garments = [(color, size) for color in colors for size in sizes]
    singles = rng.sample(garments, rng.randint(2, 10 - len(mixes)))
    return mixes + [{garment: rng.choice([12, 20, 24, 36])} for garment in singles]


def mixes_of_everything(rng):
    return [{(c, s): rng.randint(2, 5) for c in COLORS for s in SIZES} for _ in range(10)]


def rows(pile):
    """Returns a color and its counts, for each color in the pile."""
    colors = dict.fromkeys(color for color, _ in pile)
    return [",".join([c] + [str(pile.get((c, s), 0)) for s in SIZES]) for c in colors]


def draw(rng, mixes, has_stock):
    """Returns the lines of each file. Up to five garments are 4% to 15% short, and one shipment in
    five has lost some whole cartons too."""
    order = ["sizes " + " ".join(SIZES)]
    for at, mix in enumerate(mixes):
        order.append(f"assortment A{at} " + " ".join(f"{c} {s}={n}" for (c, s), n in mix.items()))
    for level in rng.sample(LEVELS, rng.randint(1, 4)):
        percent = rng.randint(1, 3) + len(level.split()) * rng.randint(0, 2)
        over = f" over={rng.choice([0, 2, 3, 5])}%" if rng.random() < 0.4 else ""
        order.append(f"limit {level} short={percent}%{over}")
    if rng.random() < 0.2:
        order.append("full-cartons-only")

    garments = sorted({garment for mix in mixes for garment in mix})
    short = {garment: rng.uniform(0.04, 0.15) for garment in rng.sample(garments, rng.randint(1, 5))}
    lost = rng.uniform(0.03, 0.12) if rng.random() < 0.2 else 0
    packing, last = ["carton,destination,assortment,color," + ",".join(SIZES)], 0
    missing = dict.fromkeys(garments, 100)
    for place in range(rng.randint(8, 20)):
        for at, mix in enumerate(mixes):
            ordered = rng.randint(40, 250) if len(mix) > 1 else rng.randint(3, 60)
            order.append(f"ship D{place} A{at}={ordered}")
            right, runs = ordered - round(ordered * lost * rng.uniform(0.5, 1.5)), []
            for garment in filter(mix.get, short):
                count = min(right, round(ordered * short[garment] * rng.uniform(0.5, 1.5)))
                right -= count
                missing[garment] += count * mix[garment]
                runs.append((count, {**mix, garment: 0}))
            for count, pile in [(right, mix)] + runs:
                if count > 0 and any(pile.values()):
                    packing += [f"{last + 1}-{last + count},D{place},A{at},{r}" for r in rows(pile)]
                    last += count

    stock = {g: rng.randint(0, missing[g] // 3) for g in garments if has_stock and rng.random() < 0.5}
    return {"order": order, "packing": packing, "stock": ["color," + ",".join(SIZES)] + rows(stock)}


def run(program, files, *options):
    with tempfile.TemporaryDirectory() as folder:
        for name, lines in files.items():
            Path(folder, name).write_text("\n".join(lines) + "\n")
        command = [program, "order", "packing", "--stock", "stock", "--brief", *options]
        command += sys.argv[2:]
        return subprocess.run(command, cwd=folder, capture_output=True, text=True, timeout=SECONDS)


def top_up(program, files):
    """Returns the seconds taken, and the MAKE line's numbers if there is one."""
    start = time.monotonic()
    result = run(program, files, "--make")
    seconds = time.monotonic() - start
    assert result.returncode in (1, 5), result.stderr
    if result.returncode == 1:
        return seconds, []

    listed = result.stdout.split("Garments to make\n")[1].split("\n\n")[0].splitlines()[1:]
    files["stock"] += rows({(c, s): int(n) for c, s, n in map(str.split, listed)})
    next_run = run(program, files)
    assert next_run.returncode == 1, "the next run got no plan"
    assert not next_run.stderr, next_run.stderr
    line = re.search("^MAKE: .*", result.stdout, re.M)[0]
    return seconds, [int(number) for number in re.findall(r"\d+", line.replace(",", ""))]


def measure(program, title, draw_mixes, count, has_stock):
    rngs = [random.Random(f"{title} {has_stock} {seed}") for seed in range(count)]
    orders = [draw(rng, draw_mixes(rng), has_stock) for rng in rngs]
    with ThreadPoolExecutor(os.cpu_count()) as pool:
        answers = list(pool.map(lambda files: top_up(program, files), orders))

    slowest = max(seconds for seconds, _ in answers)
    numbers = [(given[0], given[-1]) for _, given in answers if given]
    gaps = sorted((made - least, made) for made, least in numbers if made > least)
    print(f"{title}, {'with' if has_stock else 'no'} stock: {len(numbers)} lists", end=", ")
    print(f"{len(numbers) - len(gaps)} known to be shortest, slowest {slowest:.1f} s")
    print("  apart by:", ", ".join(f"{gap} of {made} ({gap / made:.1%})" for gap, made in gaps))


for has_stock in (False, True):
    measure(os.path.abspath(sys.argv[1]), "mixed and single-size", factory_mixes, 150, has_stock)
    measure(os.path.abspath(sys.argv[1]), "ten mixes of everything", mixes_of_everything, 15, has_stock)
