#!/usr/bin/env python3
# Runs the built program on millions of diagrams, on huge ones and beside itself, and compares a
# sample of its codes with a plain version's.
import fcntl
import os
import random
import subprocess
import time
from concurrent.futures import ThreadPoolExecutor

from common import knots, plain_code, program

rng = random.Random(1)


def relabeled_backward(steps):
    return " ".join(f"{step[0]}{100 - int(step[1:])}" for step in reversed(steps))


def write_diagrams(name, crossings, halves):
    """Writes every first half with every second half, and the same diagrams traced another way."""
    steps = [f"{side}{label}" for label in range(1, crossings + 1) for side in "OU"]
    rng.shuffle(steps)
    firsts = [rng.sample(steps[:crossings], crossings) for _ in range(halves)]
    seconds = [rng.sample(steps[crossings:], crossings) for _ in range(halves)]
    for path, spell in ((name, " ".join), (name + ".retraced", relabeled_backward)):
        endings = [spell(second) + "\n" for second in seconds]
        with open(path, "w") as file:
            for first in firsts:
                start = spell(first) + " "
                file.write(start + start.join(endings))


def check_millions():
    write_diagrams("first", 16, 1450)
    write_diagrams("second", 16, 500)
    first_numbers = knots("add", "register", "first")
    knots("find", "register", "second", exit_code=1)
    second_numbers = knots("add", "register", "second")

    assert knots("find", "register", "first.retraced") == first_numbers
    assert knots("find", "register", "second.retraced") == second_numbers

    numbers = first_numbers + second_numbers
    codes = knots("code", "first") + knots("code", "second")
    assert knots("show", "register", text=numbers) == codes

    codes = codes.splitlines()
    count = len(set(codes))
    assert count > 2_000_000
    assert set(map(int, numbers.split())) == set(range(1, count + 1))
    assert os.path.getsize("register") < 14 * count

    with open("first") as file:
        for at, line in enumerate(file):
            if at % 2000 == 0:
                assert codes[at] == plain_code(line), line


def check_adds_at_once():
    """Makes enough overlapping adds for two merges, four at a time, with lookups among them."""
    write_diagrams("batches", 12, 200)
    with open("batches.retraced") as file:
        lines = file.readlines()
    batches = ["".join(rng.sample(lines, 1000)) for _ in range(70)]

    def add_and_find(batch):
        numbers = knots("add", "shared", text=batch)
        assert knots("find", "shared", text=batch) == numbers
        return numbers

    with ThreadPoolExecutor(4) as pool:
        numbers = "".join(pool.map(add_and_find, batches))

    codes = knots("code", text="".join(batches))
    assert knots("find", "shared", text=codes) == numbers
    assert knots("show", "shared", text=numbers) == codes
    assert set(map(int, numbers.split())) == set(range(1, len(set(codes.splitlines())) + 1))


def check_lookup_waits_for_add():
    """Plays an add that has the lock and is writing its link, or has yet to save it, and then gives up."""
    knots("add", "waiting", text="[]")
    with open("waiting", "rb") as file:
        before = file.read()
    knots("add", "waiting", text="O1 U1")
    with open("waiting", "rb") as file:
        after = file.read()

    unsaved = before[:8] + b"\x96" + after[9:41] + before[41:73] + after[73:]
    torn = before[:9] + after[9:25] + before[25:]
    for meanwhile in (unsaved, torn):
        with open("waiting", "r+b", buffering=0) as file:
            fcntl.flock(file, fcntl.LOCK_EX)
            file.write(meanwhile)
            show = subprocess.Popen([program, "show", "waiting", "1", "2"], stdout=subprocess.PIPE)
            time.sleep(0.5)
            file.seek(0)
            file.write(before)
            file.truncate()
        assert show.communicate(timeout=60)[0] == b"[]\nnot registered\n"


def check_huge_diagrams():
    tangle = [f"{side}{label}" for label in range(1, 300_001) for side in "OU"]
    rng.shuffle(tangle)
    text = " ".join(tangle)
    assert knots("add", "huge", text=text) == "1\n"
    assert knots("find", "huge", text=" ".join(tangle[:777][::-1] + tangle[777:][::-1])) == "1\n"
    assert knots("show", "huge", "1") == knots("code", text=text)

    # Every tracing of a torus knot that starts with an over ties to the end, which is the slowest case.
    torus = " ".join(f"{'OU'[at % 2]}{at % 5001 + 1}" for at in range(2 * 5001)) + "\n"
    assert knots("code", text=torus) == torus


check_millions()
check_adds_at_once()
check_lookup_waits_for_add()
check_huge_diagrams()
