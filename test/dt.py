#!/usr/bin/env python3
# Asks the built program for five million DT codes and for huge ones, and compares them all with a
# plain version's.
import random

from common import knots

rng = random.Random(1)


def plain_dt_code(line):
    steps = [(word[0], word[1:]) for word in line.split()]
    positions = {step: position for position, step in enumerate(steps, 1)}
    entries = [positions["U", label] if side == "O" else -positions["O", label] for side, label in steps[::2]]
    if any(entry % 2 for entry in entries):
        return "no DT code\n"
    signs = "".join(label.lstrip("0123456789") for _, label in steps[::2])
    return f"{entries}\t{signs}\n" if signs else f"{entries}\n"


def random_line(crossings, is_signed, is_spoiled):
    """Gives each crossing an odd step and an even one. Spoiling that swaps two neighboring steps."""
    pairs = []
    for label in range(crossings):
        sign = rng.choice("+-") if is_signed else ""
        pairs.append([f"{side}{label}{sign}" for side in rng.choice(["OU", "UO"])])
    steps = [step for odd, even in zip(pairs, rng.sample(pairs, crossings)) for step in (odd[0], even[1])]
    if is_spoiled:
        steps[:2] = steps[1], steps[0]
    return " ".join(steps) + "\n"


def check_millions():
    lines = [random_line(rng.randint(1, 60), rng.random() < 0.5, rng.random() < 0.1) for _ in range(50_000)]
    size = max(map(int, knots("add", "register", text="".join(lines)).split()))
    numbers = [f"{number}\n" for number in range(size + 1)]
    codes = knots("show", "register", text="".join(numbers[1:])).splitlines()
    expected = ["not registered\n", *map(plain_dt_code, codes)]
    assert len(set(expected)) == len(expected) - expected.count("no DT code\n") + 1

    # Most of the questions are about the smaller diagrams, to keep the output small.
    asked = rng.sample(range(size + 1), size + 1) + rng.choices(range(size // 4), k=5_000_000)
    answers = "".join(expected[at] for at in asked)
    summary = f"knots: {answers.count('no DT code'):,} diagrams with no DT code"
    questions = "".join(numbers[at] for at in asked)
    assert knots("show", "--dt", "register", text=questions, exit_code=1, error_has=summary) == answers


def check_huge_diagrams():
    for is_signed, is_spoiled in ((False, False), (True, False), (False, True)):
        number = knots("add", "huge", text=random_line(300_000, is_signed, is_spoiled))
        expected = plain_dt_code(knots("show", "huge", text=number))
        assert knots("show", "--dt", "huge", text=number, exit_code=int(is_spoiled)) == expected


check_millions()
check_huge_diagrams()
