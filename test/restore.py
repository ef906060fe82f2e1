#!/usr/bin/env python3
# Restores a backup with the script in README.md, beside the built program's adds. strace only slows them.
import os
import random
import subprocess
import sys
import time
from concurrent.futures import ThreadPoolExecutor

from common import knots, program, readme

rng = random.Random(1)
trefoil = "O1 U2 O3 U1 O2 U3\n"


def kinks(count):
    return " ".join(f"O{label} U{label}" for label in range(1, count + 1)) + "\n"


def restore(register):
    subprocess.run(["sh", "restore.sh", "backup", register], check=True, timeout=120)


def check_slow_add(register, earlier_adds, calls, delay):
    """Restores while an add is held up at some of its system calls."""
    for count in range(1, earlier_adds + 1):
        knots("add", register, text=kinks(count))
    with open("next", "w") as file:
        file.write(kinks(33))

    slowly = ["strace", "-f", "--seccomp-bpf", "-o", os.devnull, "-e", f"trace={calls}", "-e", f"inject={calls}:{delay}"]
    add = subprocess.Popen([*slowly, program, "add", register, "next"], stdout=subprocess.PIPE, text=True)
    time.sleep(0.5)
    restore(register)
    number = add.communicate(timeout=120)[0]

    # With no earlier adds, this one may meet the empty file that the restore locks, and fail.
    before = {f"{earlier_adds + 1}\n"} if earlier_adds else {"1\n", ""}
    assert number == "2\n" or number in before, number
    is_after = number == "2\n"
    shown = knots("show", register, "1", "2", exit_code=0 if is_after else 1)
    assert shown == trefoil + (kinks(33) if is_after else "not registered\n")


def check_crowd():
    """Restores amid enough adds for several merges, six at a time, through a link."""
    os.symlink("crowded", "link")
    knots("add", "link", text="[]")
    os.chmod("crowded", 0o640)
    with ThreadPoolExecutor(6) as pool:
        adds = [pool.submit(knots, "add", "link", text=kinks(count)) for count in range(1, 151)]
        adds[rng.randrange(20, 80)].result()
        restore("link")

    # Each add that's there has the number that it printed, and nothing else is there but the backup's.
    shown = knots("show", "link", *map(str, range(1, 153)), exit_code=1).splitlines(keepends=True)
    kept = [count for count, add in enumerate(adds, 1) if shown[int(add.result()) - 1] == kinks(count)]
    assert shown[0] == trefoil and shown.count("not registered\n") == 151 - len(kept)
    assert os.path.islink("link") and os.stat("crowded").st_mode & 0o777 == 0o640
    os.remove("link")
    os.remove("crowded")


def check_missing_backup():
    knots("add", "kept", text="[]")
    before = sorted(os.listdir())
    assert subprocess.run(["sh", "restore.sh", "missing", "kept"], capture_output=True).returncode != 0
    assert knots("show", "kept", "1") == "[]\n" and sorted(os.listdir()) == before


with open("restore.sh", "w") as script:
    script.write(readme().split("## Restoring a backup")[1].split("```sh\n")[1].split("```")[0])

knots("add", "backup", text=trefoil)
check_missing_backup()
for _ in range(5):
    check_crowd()

if subprocess.run("strace -o /dev/null true", shell=True).returncode != 0:
    with open(os.environ["SKIP_FILE"], "w") as file:
        file.write("strace can't run here")
    sys.exit()

check_slow_add("slow_disk", 32, "fsync", "delay_exit=1s")
check_slow_add("slow_merge", 32, "/^rename", "delay_enter=1s")
check_slow_add("slow_start", 0, "/^rename", "delay_enter=1s")
