#!/usr/bin/env python3
"""Names files through links that leave the tree, for the built program, $PROGRAM.

Only a real run has the runtime's limits, which print a paragraph for each look that they deny.
"""
import itertools
import os
import subprocess

PROGRAM = os.environ["PROGRAM"]

os.makedirs("t/sub")
os.makedirs("out")
os.symlink("../out", "t/door")


def run(*arguments):
    done = subprocess.run([PROGRAM, *arguments], capture_output=True, text=True, timeout=60)
    return done.returncode, done.stdout, done.stderr


def refusal(verb, file):
    return 2, "", f"relink: can't {verb} {file}: a link in the tree leads it outside\n"


outcome = run("t", "-n", "--starter", "t/door/s")
assert outcome == refusal("write", "t/door/s"), outcome
assert os.listdir("out") == []

# Every kind of link, and every path of up to three steps through them. The kernel says where each
# ends: outside it's refused in one line, and inside it's a place for a starter like any other.
TOP = os.path.realpath("t")
LINKS = {
    "far": os.path.realpath("out"), "chain": "door", "file": "../out/s", "in": "sub",
    "back": "../t", "home": f"{TOP}/sub", "sub/up": "../..",
}
for name, text in LINKS.items():
    os.symlink(text, f"t/{name}")

STEPS = ["door", "sub", "..", "t", *map(os.path.basename, LINKS)]
SPELLINGS = [("t", "t"), ("./t/", "t/."), ("t", TOP), (TOP, TOP), (TOP, "t"), (TOP, "./t")]
paths = ["file"] + [
    "/".join([*steps, "s"])
    for count in [1, 2, 3]
    for steps in itertools.product(STEPS, repeat=count)
    if steps[0] != ".." and os.path.isdir("/".join(["t", *steps]))
]
for number, path in enumerate(paths):
    steps = path.split("/")
    has_link = any(os.path.islink("/".join(["t", *steps[:n + 1]])) for n in range(len(steps)))
    is_inside = os.path.realpath(f"t/{path}").startswith(TOP + "/")
    if not has_link and not is_inside:
        continue

    tree, start = SPELLINGS[number % len(SPELLINGS)]
    file = f"{start}/{path}"
    if is_inside:
        outcome = run(tree, "--starter", file)
        assert outcome == (0, "0 links rebuilt, 0 doubtful cases\n", ""), (tree, file, outcome)
        os.remove(file)
        continue

    for option, verb in [("--starter", "write"), ("--decisions", "read"), ("--older", "read")]:
        outcome = run(tree, option, file)
        assert outcome == refusal(verb, file), (tree, option, file, outcome)
    assert not os.path.exists(file)

# A place outside isn't refused for sharing a name with a link in the tree.
os.mkdir("door")
for tree in ["t", TOP]:
    assert run(tree, "--starter", "door/s") == (0, "0 links rebuilt, 0 doubtful cases\n", "")
print(f"tried {len(paths)} paths")
