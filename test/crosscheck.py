#!/usr/bin/env python3
"""Checks the built program's blocks and reports against a separate implementation.

This pools the sweeps and decodes the block in exact fractions, from their descriptions alone.
"""
import bisect
import math
import os
import re
import subprocess
import zlib
from fractions import Fraction
from statistics import median

PROGRAM = os.environ["PROGRAM"]


def run(*arguments):
    return subprocess.run([PROGRAM, *map(str, arguments)], capture_output=True, text=True)


def pooled_readings(samples):
    """What the sensor reads at each micrometer, from a dict of travel to its samples."""
    travels = sorted(samples)
    rest, pressed = (nearest(median(map(Fraction, samples[t]))) for t in (0, travels[-1]))
    pools = []
    for travel in travels[1:-1]:
        pools.append((sum(samples[travel]), len(samples[travel]), 1))
        while len(pools) > 1 and Fraction(*pools[-2][:2]) > Fraction(*pools[-1][:2]):
            pools[-2:] = [tuple(a + b for a, b in zip(*pools[-2:]))]
    inner = [total * 256 // count for total, count, width in pools for _ in range(width)]
    means = [min(max(mean, rest * 256), pressed * 256) for mean in [0, *inner, 1 << 24]]
    return [(math.floor(on_line(travels, means, t)) + 128) // 256 for t in range(travels[-1] + 1)]


def nearest(number):
    return math.floor(number + Fraction(1, 2))


def on_line(xs, ys, x):
    at = min(bisect.bisect_right(xs, x), len(xs) - 1)
    return ys[at - 1] + (ys[at] - ys[at - 1]) * Fraction(x - xs[at - 1]) / (xs[at] - xs[at - 1])


def read_block(block):
    """Returns a function for each key, from a reading to its exact travel."""
    assert zlib.crc32(block[:-4]) == int.from_bytes(block[-4:], "little")
    bits = int.from_bytes(block[:-4], "little")

    def take(width):
        nonlocal bits
        bits, value = divmod(bits, 1 << width)
        return value

    def read_key():
        rest, span, depth = (smallest + take(width) for smallest, width in columns)
        base = bases[take((base_count - 1).bit_length())]
        path = [(0, 0)]
        while take(1):
            path.append((take(5), take(11)))
        knots, levels = zip(*path, (31, 2046))

        def travel(reading):
            position = Fraction(min(max(reading - rest, 0), span) * 65535, span)
            return on_line(knots, levels, on_line(base, range(32), position)) * depth / 2046

        return travel

    assert take(8) == 0xC1
    key_count, base_count = take(16), take(3) + 1
    columns = [(take(16), take(5)) for _ in range(3)]
    bases = [[0, *(take(16) for _ in range(30)), 65535] for _ in range(base_count)]
    keys = [read_key() for _ in range(key_count)]
    assert bits == 0
    return keys


def check(noise, limit, trigger):
    """Packs 12 keys, checks every rule, and returns how many of them miss their tolerance."""
    text = run("sample", "--keys", 12, "--noise", noise).stdout
    with open("sweeps.csv", "w") as file:
        file.write(text)
    keys = {}
    for line in text.splitlines()[1:]:
        name, travel, reading = line.split(",")
        keys.setdefault(name, {}).setdefault(int(travel.replace(".", "")), []).append(int(reading))

    report = run("pack", "sweeps.csv", "-o", "block", "--limit", limit, "--trigger", trigger / 1000)
    with open("block", "rb") as file:
        block = file.read()
    assert len(block) <= limit

    missed = []
    for index, (name, exact_travel) in enumerate(zip(keys, read_block(block), strict=True)):
        lines = run("decode", "block", index, *range(4096)).stdout.splitlines()
        decoded = [int(line.split()[1].replace(".", "")) for line in lines]
        readings = pooled_readings(keys[name])
        assert decoded == sorted(decoded)
        assert decoded[readings[0]] == 0 and decoded[readings[-1]] == 4000

        # The routine rounds each knot and its answer to a micrometer, and floors its position.
        assert all(abs(decoded[r] - exact_travel(r)) <= 1.5 for r in set(readings))

        errors = [abs(decoded[reading] - travel) for travel, reading in enumerate(readings)]
        near = max(error for travel, error in enumerate(errors) if abs(travel - trigger) <= 250)
        far = max(error for travel, error in enumerate(errors) if abs(travel - trigger) > 250)
        row = report.stdout.splitlines()[1 + index].split()
        assert row[:2] == [str(index), name]
        assert [int(mm.replace(".", "")) for mm in row[4:]] == [trigger, near, 20, far, 100]
        if near > 20 or far > 100:
            missed.append(name)

    assert re.findall(r"^  (\S+) is off by", report.stdout, re.MULTILINE) == missed
    assert report.returncode == (1 if missed else 0)
    return len(missed)


assert check(noise=1.5, limit=400, trigger=2000) == 0
assert 0 < check(noise=1.5, limit=120, trigger=1200) < 12
assert 0 < check(noise=5, limit=4000, trigger=400)
