#!/usr/bin/env python3
# Times the work of a large search, and prints a checksum of each part's output for comparing builds.
#
# The diagrams are search.stet's braid closures, of 12 to 24 crossings. It adds 5 million to a new
# register, and then 100,000 more, 20 times. It runs find and mirror on 5 million, about half of them
# registered, show on every number in random order, and find on one diagram, 100 times. Those make
# the total. Then come stats and show --dt, and add, find and variants of 5 million signed diagrams.
#
#   bench/load.py PROGRAM FOLDER
#
# The first run writes 3 GB of input in FOLDER, and later ones use it again.
import os
import subprocess
import sys
import time
import zlib

program, folder = map(os.path.abspath, sys.argv[1:])
search_source = os.path.join(os.path.dirname(os.path.abspath(__file__)), "search.stet")
os.makedirs(folder, exist_ok=True)
os.chdir(folder)

if not os.path.exists("ready"):
    subprocess.run(["stet", "build", search_source, "-o", f"{folder}/search"], check=True)
    subprocess.run("""
        ./search 0 5000000 > first &
        for i in $(seq 20); do ./search $i 100000 > more$i; done &
        (./search 0 2500000 2; ./search 21 2500000) | shuf > half
        ./search 0 5000000 1 1 > signed
        wait
        head -100 half | split -l 1 -d - one
        touch ready""", shell=True, check=True)


def part(name, commands, stdin=os.devnull):
    seconds = cpu = peak = checksum = 0
    for command in commands:
        with open(stdin) as source, open("out", "w") as out, open("err", "w") as err:
            start = time.perf_counter()
            child = subprocess.Popen([program, *command.split()], stdin=source, stdout=out, stderr=err)
            _, status, usage = os.wait4(child.pid, 0)
            seconds += time.perf_counter() - start
        cpu += usage.ru_utime + usage.ru_stime
        peak = max(peak, usage.ru_maxrss)
        checksum = zlib.crc32(b"%d" % status, checksum)
        for path in ("out", "err"):
            with open(path, "rb") as file:
                while piece := file.read(1 << 20):
                    checksum = zlib.crc32(piece, checksum)
        os.remove("out")
    print(f"{name:10} {seconds:7.3f} s {cpu:7.2f} s of CPU {peak // 1024:5} MB  {checksum:08x}", flush=True)
    return seconds


if os.path.exists("register"):
    os.remove("register")
total = part("add", ["add register first"])
total += part("20 adds", [f"add register more{i}" for i in range(1, 21)])
if not os.path.exists("numbers"):
    with open("err") as err:
        size = err.read().split()[-4].replace(",", "")
    subprocess.run(f"seq {size} | shuf > numbers", shell=True, check=True)
total += part("find", ["find register half"])
total += part("mirror", ["mirror register half"])
total += part("show", ["show register"], stdin="numbers")
total += part("100 finds", [f"find register one{i:02}" for i in range(100)])
print(f"{'total':10} {total:7.3f} s, with a register of {os.path.getsize('register') / 1e6:.0f} MB")
part("stats", ["stats register"])
part("show --dt", ["show --dt register"], stdin="numbers")

part("signed add", ["add register signed"])
part("and find", ["find register signed"])
part("variants", ["variants register signed"])
print(f"With the signed diagrams, the register is {os.path.getsize('register') / 1e6:.0f} MB")
