#!/usr/bin/env python3
# Restores a backup in the recommended way, beside the built program's adds. strace only slows them.
import os
import subprocess
import sys
import time

program = os.environ["PROGRAM"]
trefoil = "O1 U2 O3 U1 O2 U3\n"


def knots(*arguments, text=""):
    run = subprocess.run([program, *arguments], input=text, capture_output=True, text=True)
    assert run.returncode <= 1, (arguments, run.returncode, run.stderr)
    return run.stdout


def kinks(count):
    return " ".join(f"O{label} U{label}" for label in range(1, count + 1)) + "\n"


def restore(register):
    subprocess.run(["flock", register, "cp", "backup", register], check=True, timeout=120)


def check_slow_merge(register, calls, delay):
    """Restores while a merge is held up at some of its system calls."""
    for count in range(1, 33):
        knots("add", register, text=kinks(count))
    with open("next", "w") as file:
        file.write(kinks(33))

    slowly = ["strace", "-f", "--seccomp-bpf", "-o", os.devnull, "-e", f"trace={calls}", "-e", f"inject={calls}:{delay}"]
    add = subprocess.Popen([*slowly, program, "add", register, "next"], stdout=subprocess.PIPE, text=True)
    time.sleep(0.5)
    restore(register)
    number = add.communicate(timeout=120)[0]

    expected = {"33\n": "not registered\n", "2\n": kinks(33)}[number]
    assert knots("show", register, "1", "2") == trefoil + expected


knots("add", "backup", text=trefoil)
if subprocess.run("strace -o /dev/null true", shell=True).returncode != 0:
    with open(os.environ["SKIP_FILE"], "w") as file:
        file.write("strace can't run here")
    sys.exit()

check_slow_merge("slow_disk", "fsync", "delay_exit=1s")
