#!/usr/bin/env python3
# Registers more diagrams of one size than the 2^22 that an index in memory can hold, and finds them
# again. Run it in an empty folder, with PROGRAM naming what `stet build` made.
import os
import random
import sys

sys.path.insert(0, os.path.join(os.path.dirname(os.path.abspath(__file__)), "..", "test"))
from common import knots

rng = random.Random(1)
steps = [f"{side}{label}" for label in range(1, 11) for side in "OU"]
rng.shuffle(steps)
endings = [" ".join(rng.sample(steps[10:], 10)) + "\n" for _ in range(2100)]
with open("crowd", "w") as file:
    for _ in range(2100):
        start = " ".join(rng.sample(steps[:10], 10)) + " "
        file.write(start + start.join(endings))

numbers = knots("add", "register", "crowd")
assert max(map(int, numbers.split())) > 1 << 22
assert knots("find", "register", "crowd") == numbers
assert knots("show", "register", text=numbers) == knots("code", "crowd")
