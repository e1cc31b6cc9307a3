#!/usr/bin/env python3
"""Checks the built program's blocks and reports against a separate implementation.

This pools the sweeps and decodes the block in exact fractions, from their descriptions alone.
"""
import bisect
import math
import os
import random
import re
import subprocess
import zlib
from fractions import Fraction
from statistics import median

PROGRAM = os.environ["PROGRAM"]


def run(*arguments):
    return subprocess.run([PROGRAM, *map(str, arguments)], capture_output=True, text=True)


def pooled_readings(samples):
    """What the sensor reads at each micrometer, from a dict of travel to its samples."""
    travels = sorted(samples)
    rest, pressed = (nearest(median(map(Fraction, samples[t]))) for t in (0, travels[-1]))
    pools = []
    for travel in travels[1:-1]:
        count = len(samples[travel])
        pools.append((median(map(Fraction, samples[travel])) * count, count, 1))
        while len(pools) > 1 and Fraction(*pools[-2][:2]) > Fraction(*pools[-1][:2]):
            pools[-2:] = [tuple(a + b for a, b in zip(*pools[-2:]))]

    # Readings are now in 256ths of a count. The ends stay out of the pools, and bound them.
    inner = [total * 256 // count for total, count, width in pools for _ in range(width)]
    low, high = rest * 256, pressed * 256
    fine = [low, *(min(max(reading, low), high) for reading in inner), high]
    return [(math.floor(on_line(travels, fine, t)) + 128) // 256 for t in range(travels[-1] + 1)]


def nearest(number):
    return math.floor(number + Fraction(1, 2))


def on_line(xs, ys, x):
    at = min(bisect.bisect_right(xs, x), len(xs) - 1)
    return ys[at - 1] + (ys[at] - ys[at - 1]) * Fraction(x - xs[at - 1]) / (xs[at] - xs[at - 1])


def read_block(block):
    """Returns each slot's function from a reading to its exact travel, or None if it's empty."""
    assert zlib.crc32(block[:-4]) == int.from_bytes(block[-4:], "little")
    bits = int.from_bytes(block[:-4], "little")

    def take(width):
        nonlocal bits
        bits, value = divmod(bits, 1 << width)
        return value

    def read_key():
        rest, span, depth = (smallest + take(width) for smallest, width in columns)
        number = take((base_count - 1).bit_length())
        base = bases[number]
        used.add(number)
        path = [(0, 0)]
        while take(1):
            path.append((take(5), take(11)))
        knots, levels = zip(*path, (31, 2046))

        def travel(reading):
            position = Fraction(min(max(reading - rest, 0), span) * 65535, span)
            return on_line(knots, levels, on_line(base, range(32), position)) * depth / 2046

        return travel

    tag, slot_count = take(8), take(16)
    has_key = [take(1) if tag == 0xC2 else 1 for _ in range(slot_count)]
    assert tag == (0xC1 if all(has_key) else 0xC2)
    base_count = take(3) + 1
    columns = [(take(16), take(5)) for _ in range(3)]
    bases = [[0, *(take(16) for _ in range(30)), 65535] for _ in range(base_count)]
    used = set()
    slots = [read_key() if bit else None for bit in has_key]
    assert bits == 0 and len(used) == base_count
    return slots


def write_csv(path, header, rows):
    with open(path, "w") as file:
        file.write("".join(f"{line}\n" for line in [header, *rows]))


def micrometers(lengths):
    return [int(length.replace(".", "")) for length in lengths]


def check(noise, limit, trigger, slot_count=None, margin=None):
    """Packs 12 keys, checks every rule, and returns how many of them miss their tolerance.

    With a slot count, a layout scatters them over that many slots.
    """
    text = run("sample", "--keys", 12, "--noise", noise).stdout
    with open("sweeps.csv", "w") as file:
        file.write(text)
    keys = {}
    for line in text.splitlines()[1:]:
        name, travel, reading = line.split(",")
        keys.setdefault(name, {}).setdefault(int(travel.replace(".", "")), []).append(int(reading))

    names = list(keys)
    options = ["--limit", limit, "--trigger", trigger / 1000]
    if slot_count:
        names += [""] * (slot_count - len(keys))
        random.Random(slot_count).shuffle(names)
        write_csv("layout.csv", "key,slot", [f"{name},{slot}" for slot, name in enumerate(names)])
        options += ["--layout", "layout.csv"]
    if margin is not None:
        options += ["--rest-margin", margin]

    report = run("pack", "sweeps.csv", "-o", "block", *options)
    with open("block", "rb") as file:
        block = file.read()
    assert len(block) <= limit

    # Each slot goes through every reading, and no two have the same one in a frame.
    write_csv("frames.txt", "", [
        ",".join(str((frame + slot) % 4096) for slot in range(len(names))) for frame in range(4096)
    ])
    scans = run("scan", "block", "frames.txt").stdout.splitlines()
    scanned = list(zip(*(micrometers(line.split(",")) for line in scans), strict=True))
    assert len(scanned) == len(names)

    missed, rows = [], iter(report.stdout.splitlines()[1:])
    for index, (name, exact_travel) in enumerate(zip(names, read_block(block), strict=True)):
        lines = run("decode", "block", index, *range(4096)).stdout.splitlines()
        decoded = micrometers(line.split()[1] for line in lines)
        assert list(scanned[index]) == decoded[index:] + decoded[:index]
        if not name:
            assert exact_travel is None and decoded == [0] * 4096
            continue

        readings = pooled_readings(keys[name])
        assert decoded == sorted(decoded)
        assert decoded[readings[0]] == 0 and decoded[readings[-1]] == 4000

        # The curve starts just where the margin ends.
        start = readings[0] + (margin or 0)
        assert decoded[start] == 0 and exact_travel(start) == 0 < exact_travel(start + 1)

        # The routine rounds each knot and its answer to a micrometer, and floors its position.
        assert all(abs(decoded[r] - exact_travel(r)) <= 1.5 for r in set(readings))

        errors = [abs(decoded[reading] - travel) for travel, reading in enumerate(readings)]
        near = max(error for travel, error in enumerate(errors) if abs(travel - trigger) <= 250)
        far = max(error for travel, error in enumerate(errors) if abs(travel - trigger) > 250)
        row = next(rows).split()
        assert row[:2] == [str(index), name]
        assert micrometers(row[4:]) == [trigger, near, 20, far, 100]
        if near > 20 or far > 100:
            missed.append(name)

    assert re.findall(r"^  (\S+) is off by", report.stdout, re.MULTILINE) == missed
    empty = ", ".join(str(slot) for slot, name in enumerate(names) if not name)
    listed = re.findall(r"^Empty slots: (.*)\.$", report.stdout, re.MULTILINE)
    assert listed == ([empty] if empty else [])
    assert report.returncode == (1 if missed else 0)
    return len(missed)


def check_row_order(seed):
    """Packs noisy keys into too little memory, with the rows of all three inputs in any order."""
    rng = random.Random(seed)
    header, *samples = run("sample", "--keys", 12, "--seed", seed, "--noise", 3).stdout.splitlines()

    # Twins tie for every correction, so it would show if the rows' order settled a tie.
    samples += [f"Twin{row}" for row in samples]
    names = sorted({row.split(",")[0] for row in samples})
    inputs = {
        "sweeps.csv": (header, samples),
        "layout.csv": ("key,slot", [f"{n},{s}" for n, s in zip(names, rng.sample(range(40), 24))]),
        "triggers.csv": ("key,trigger_mm", ["K1,0.4", "K7,1.2", "TwinK1,0.4"]),
    }

    results = set()
    for _ in range(4):
        for path, (first_line, rows) in inputs.items():
            write_csv(path, first_line, rng.sample(rows, len(rows)))
        report = run("pack", "sweeps.csv", "-o", "block", "--limit", 160,
                     "--layout", "layout.csv", "--triggers", "triggers.csv")
        assert report.returncode == 1
        with open("block", "rb") as file:
            results.add((report.stdout, file.read()))
    assert len(results) == 1


assert check(noise=1.5, limit=400, trigger=2000) == 0
assert 0 < check(noise=1.5, limit=120, trigger=1200) < 12
assert 0 < check(noise=5, limit=4000, trigger=400)
assert check(noise=1.5, limit=400, trigger=2000, slot_count=12) == 0
assert 0 < check(noise=1.5, limit=123, trigger=1200, slot_count=21) < 12
assert check(noise=1.5, limit=400, trigger=2000, margin=6) == 0
assert 0 < check(noise=1.5, limit=400, trigger=1200, slot_count=21, margin=11) < 12
for seed in range(3):
    check_row_order(seed)
