#!/usr/bin/env python3
"""Names files through links that leave the tree, for the built program, $PROGRAM.

Only a real run has the runtime's limits, which print a paragraph for each look that they deny.
"""
import os
import subprocess

PROGRAM = os.environ["PROGRAM"]

os.makedirs("t/sub")
os.makedirs("out")
os.symlink("../out", "t/door")


def run(*arguments):
    done = subprocess.run([PROGRAM, *arguments], capture_output=True, text=True, timeout=60)
    return done.returncode, done.stdout, done.stderr


def refusal(verb, file):
    return 2, "", f"relink: can't {verb} {file}: a link in the tree leads it outside\n"


outcome = run("t", "-n", "--starter", "t/door/s")
assert outcome == refusal("write", "t/door/s"), outcome
assert os.listdir("out") == []
