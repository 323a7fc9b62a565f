"""Times a build on an artist's lettering: python3 bench/lettering.py PROGRAM [NAME...]

A line is run until it's shown minimal or impossible. A sign or a page is run with a longer and
longer --time, until its picture has no more additions than its target.
"""
import random
import re
import subprocess
import sys
import time
from pathlib import Path

CAPITALS = Path(__file__).parent.parent / "test" / "capitals.txt"
FONT = {line[0]: line[1:].split() for line in CAPITALS.read_text().splitlines()}
LIFE, HIGH_LIFE, DAY_AND_NIGHT, MAZE = "B3/S23", "B36/S23", "B3678/S34678", "B3/S12345"
ALPHABET = "ABCDEFGHIJKLMNOPQRSTUVWXYZ"
rng = random.Random(1)


def letters(count, alphabet="CLOSUVWYZ"):
    return "".join(rng.choice(alphabet) for _ in range(count))


def draw(lines, gap):
    def row(text, y):
        return (" " * gap).join(FONT[c][y] for c in text).replace(".", " ").rstrip() + "\n"

    return ("\n" * 4).join("".join(row(text, y) for y in range(7)) for text in lines)


# The name, the lines, the gap between letters, the margin, the rule, and for a sign or a page the
# additions that the search and the mender get down to in ten seconds, with no bands.
LOADS = [
    ("cool5", ["COOL"], 4, 5, LIFE, None),
    ("cool6", ["COOL"], 4, 6, LIFE, None),
    ("couscous", ["COOL SOUL COUSCOUS"], 4, 4, LIFE, None),
    ("cozy", ["COZY"], 3, 5, LIFE, None),
    ("soul", ["SOUL"], 1, 4, LIFE, None),
    ("lousy", ["LOUSY"], 3, 6, LIFE, None),
    ("forty3", [letters(40)], 4, 3, LIFE, None),
    ("forty4", [letters(40)], 3, 4, LIFE, None),
    ("twenty5", [letters(20)], 4, 5, LIFE, None),
    ("crowded4", [letters(20)], 2, 4, LIFE, None),
    ("crowded5", [letters(12)], 1, 5, LIFE, None),
    ("forty6", [letters(40)], 4, 6, LIFE, None),
    ("high", ["COOL"], 4, 5, HIGH_LIFE, None),
    ("night", ["COOL"], 3, 5, DAY_AND_NIGHT, None),
    ("maze", ["THE QUICK BROWN FOX JUMPS OVER LAZY DOGS"], 3, 5, MAZE, None),
    ("sign", ["COOL SOUL", "COUSCOUS"], 4, 4, LIFE, 231),
    ("page", ["COOL SOUL COUSCOUS"] * 10, 4, 4, LIFE, 2328),
]


def run(program, text, margin, rule, limit):
    command = [program, "--margin", str(margin), "--rule", rule, "--time", limit]
    start = time.perf_counter()
    verdict = subprocess.run(command, input=text, capture_output=True, text=True).stderr
    return time.perf_counter() - start, verdict.strip()


def additions(verdict):
    found = re.search(r"with ([\d,]+) cell", verdict)
    return int(found[1].replace(",", "")) if found else float("inf")


def main(program, *names):
    for name, lines, gap, margin, rule, target in LOADS:
        if names and name not in names:
            continue
        text, micros = draw(lines, gap), 500 if target else 3600 * 10**6
        seconds, verdict = run(program, text, margin, rule, f"{micros}us")
        while target and additions(verdict) > target and seconds < 20:
            micros += micros // 4
            seconds, verdict = run(program, text, margin, rule, f"{micros}us")
        print(f"{name:9} {seconds * 1000:9.1f} ms  {verdict}", flush=True)


if __name__ == "__main__":
    main(*sys.argv[1:])
