#!/usr/bin/env python3
"""Repairs a large tree with the built program, $PROGRAM, and kills the first try halfway."""
import os
import subprocess
import sys
import time

HEADERS = int(sys.argv[1]) if len(sys.argv) > 1 else 10_000
LIBRARIES = HEADERS // 50
PROGRAM = os.environ["PROGRAM"]


def write(path, contents):
    os.makedirs(os.path.dirname(path), exist_ok=True)
    with open(path, "wb") as file:
        file.write(contents)


links = {"tree/include": "include-3.12", "tree/libbig.so": "libbig.so.1"}
for folder in ["include", "include-3.12"]:
    for n in range(HEADERS):
        write(f"tree/{folder}/{n // 100}/{n}.h", b"// header\n%d\n" % n)
for name in ["libbig.so", "libbig.so.1"]:
    write(f"tree/{name}", b"big" * (HEADERS * 2000))
for n in range(LIBRARIES):
    write(f"tree/lib/lib{n}x.so.1.2", b"library\n%d\n" % n)
    write(f"tree/lib/lib{n}x.so.1", b"library\n%d\n" % n)
    write(f"tree/lib/lib{n}x.so", b"lib%dx.so.1" % n)
    links[f"tree/lib/lib{n}x.so.1"] = f"lib{n}x.so.1.2"
    links[f"tree/lib/lib{n}x.so"] = f"lib{n}x.so.1"

# A line for every link, and for every file of the duplicate branch, which therefore stays.
with open("decisions", "w") as file:
    for path, text in links.items():
        print(f"link {path.removeprefix('tree/')} -> {text}", file=file)
    for n in range(HEADERS):
        print(f"keep include/{n // 100}/{n}.h", file=file)

start = time.monotonic()
preview = subprocess.run(
    [PROGRAM, "tree", "--dry-run", "--decisions", "decisions"], capture_output=True, text=True
)
print(f"planned with decisions in {time.monotonic() - start:.1f} s")
assert f"doubtful include: line {len(links) + 1} of the decisions names" in preview.stdout
assert preview.stdout.endswith(f"{len(links) - 1:,} links to rebuild, 1 doubtful case\n")

# With a file in each folder that its twin lacks, each header is a doubtful case of its own.
for n in range(HEADERS // 100):
    write(f"tree/include/{n}/extra", b"")
start = time.monotonic()
preview = subprocess.run([PROGRAM, "tree", "-n", "--starter", "starter"], capture_output=True)
print(f"wrote a starter file in {time.monotonic() - start:.1f} s")
with open("starter") as file:
    starter = file.read()
assert preview.returncode == 1 and starter.count("\n#link ") == 2 * HEADERS
assert "\n#link include/0/7.h -> ../../include-3.12/0/7.h\n" in starter
for n in range(HEADERS // 100):
    os.remove(f"tree/include/{n}/extra")

first = subprocess.Popen([PROGRAM, "tree"], stdout=subprocess.DEVNULL)
while first.poll() is None and not os.path.islink("tree/include"):
    time.sleep(0.001)
first.kill()
first.wait()

start = time.monotonic()
subprocess.run([PROGRAM, "tree"], stdout=subprocess.DEVNULL, check=True)
print(f"repaired in {time.monotonic() - start:.1f} s")

assert {path: os.readlink(path) for path in links} == links
assert sum(len(files) for _, _, files in os.walk("tree")) == HEADERS + 2 + 3 * LIBRARIES
assert not os.path.exists("tree/.relink-work")
