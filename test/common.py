# What the Python scripts share. This has no #! line, so it isn't run as a test.
import os
import subprocess

program = os.environ["PROGRAM"]


def knots(*arguments, text="", exit_code=0, error_has=""):
    """Runs the built program on this input, checks how it ended, and returns what it printed."""
    run = subprocess.run([program, *arguments], input=text, capture_output=True, text=True)
    assert run.returncode == exit_code and error_has in run.stderr, (arguments, run.returncode, run.stderr)
    return run.stdout


def readme():
    with open(os.path.join(os.path.dirname(os.path.abspath(__file__)), "..", "README.md")) as file:
        return file.read()


def plain_code(line):
    """The standard code, signed or not, found by trying every tracing."""
    steps = [(word[0], word[1:].rstrip("+-"), word[1:].lstrip("0123456789")) for word in line.split()]
    tracings = []
    for way in (steps, steps[::-1]):
        for start in range(len(way)):
            numbers = {}
            tracing = way[start:] + way[:start]
            renumbered = [(side, numbers.setdefault(label, len(numbers) + 1)) for side, label, _ in tracing]
            tracings.append((renumbered, [sign for _, _, sign in tracing]))  # In ASCII, + is before -.
    return " ".join(f"{side}{number}{sign}" for (side, number), sign in zip(*min(tracings)))
