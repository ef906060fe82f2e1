#!/usr/bin/env python3
# Runs the built program on millions of signed diagrams, on one code with every choice of signs and
# on huge ones, and compares a sample of its codes with a plain version's.
import os
import random
from concurrent.futures import ThreadPoolExecutor

from common import knots, plain_code

rng = random.Random(1)
NO_SIGNS = str.maketrans("", "", "+-")


def random_steps(crossings):
    steps = [(side, label) for label in range(crossings) for side in "OU"]
    rng.shuffle(steps)
    return steps


def spelled(steps, minuses):
    return " ".join(f"{side}{label + 1}{'+-'[minuses >> label & 1]}" for side, label in steps)


def check_millions():
    """Each code comes without signs and with four choices of them, in two adds."""
    steps = random_steps(16)
    firsts = [rng.sample(steps[:16], 16) for _ in range(720)]
    seconds = [rng.sample(steps[16:], 16) for _ in range(720)]

    def lines(minuses):
        endings = [spelled(second, minuses) + "\n" for second in seconds]
        starts = [spelled(first, minuses) + " " for first in firsts]
        return "".join(start + start.join(endings) for start in starts)

    with open("signed", "w") as file:
        file.writelines(lines(minuses) for minuses in rng.sample(range(1 << 16), 4))
    unsigned = lines(0).translate(NO_SIGNS)

    signed_numbers = knots("add", "register", "signed")
    signed_size = os.path.getsize("register")
    unsigned_numbers = knots("add", "register", text=unsigned).split()
    assert knots("find", "register", "signed") == signed_numbers

    codes = knots("code", "signed")
    assert knots("show", "register", text=signed_numbers) == codes
    assert codes.translate(NO_SIGNS) == 4 * knots("code", text=unsigned)

    count = len(set(signed_numbers.split()))
    assert count > 2_000_000 and signed_size < 14 * count
    assert knots("stats", "register").endswith(f"\n{count:,} diagrams are signed.\n")

    variants = {number: {number} for number in unsigned_numbers}
    for own, number in zip(4 * unsigned_numbers, signed_numbers.split()):
        variants[own].add(number)
    expected = "".join(" ".join(sorted(variants[own], key=int)) + "\n" for own in unsigned_numbers)
    assert knots("variants", "register", text=unsigned) == expected
    assert knots("variants", "register", "signed") == 4 * expected

    with open("signed") as file:
        for at, (line, code) in enumerate(zip(file, codes.splitlines())):
            if at % 2000 == 0:
                assert code == plain_code(line), line


def check_many_variants():
    """Spreads a code's 65,536 variants over enough adds for a merge, four at a time."""
    steps, other = random_steps(16), random_steps(16)
    lines = [spelled(steps, minuses) + "\n" for minuses in rng.sample(range(1 << 16), 1 << 16)]
    lines.append(lines[0].translate(NO_SIGNS))

    def add(at):
        return knots("add", "many", text=spelled(other, at) + "\n" + "".join(lines[at::40])).split()

    with ThreadPoolExecutor(4) as pool:
        added = list(pool.map(add, range(40)))

    own = " ".join(sorted((number for numbers in added for number in numbers[1:]), key=int)) + "\n"
    others = " ".join(sorted((numbers[0] for numbers in added), key=int)) + "\n"
    assert len(set(own.split())) == 65_537
    for count in (1, 300):
        asked = "".join(line + spelled(other, 999) + "\n" for line in lines[-count:])
        assert knots("variants", "many", text=asked) == (own + others) * count


def check_huge_diagrams():
    steps = random_steps(300_000)
    signs = rng.choices("+-", k=300_000)
    tangle = [f"{side}{label}{signs[label]}" for side, label in steps]
    text = " ".join(tangle)
    assert knots("add", "huge", text=text + "\n" + text.translate(NO_SIGNS)) == "2\n1\n"
    retraced = " ".join(tangle[:777][::-1] + tangle[777:][::-1])
    assert knots("find", "huge", text=retraced) == "2\n"
    assert knots("variants", "huge", text=retraced) == "1 2\n"
    assert knots("show", "huge", "2") == knots("code", text=text)

    # Only its one minus parts a torus knot's tracings, and it goes as late as it can.
    torus = [("OU"[at % 2], at % 5001) for at in range(2 * 5001)]
    assert knots("code", text=spelled(torus, 1 << 77)) == spelled(torus, 1 << 5000) + "\n"


check_millions()
check_many_variants()
check_huge_diagrams()
