#!/usr/bin/env python3
"""Repairs random trees on the real disk with the built program, $PROGRAM.

The kernel is the judge of where a link leads. To try more trees, pass how many, and a first seed.
"""
import collections
import os
import random
import re
import shutil
import stat
import subprocess
import sys

COUNT = int(sys.argv[1]) if len(sys.argv) > 1 else 200
FIRST_SEED = int(sys.argv[2]) if len(sys.argv) > 2 else 0
PROGRAM = os.environ["PROGRAM"]
TREE = os.path.realpath("tree")

NAMES = ["a.so", "a.so.1", "a.so.1.2", "v", "v-1.0", "latest", "backup", "x"]
OLDER_NAMES = {"a.so.1": "a.so.0", "a.so.1.2": "a.so.0.19", "v-1.0": "v-0.9"}

# Two of these only differ past the first chunk that's digested.
BYTES = [b"one\n\n", b"one\n\n", b"two\n\n", b"", b"x" * 70_000 + b"1", b"x" * 70_000 + b"2"]

# `kind` is "file", "folder" or "link", and `value` is its bytes or its text.
Entry = collections.namedtuple("Entry", "kind value mode")


def link(text):
    return Entry("link", text, 0o777)


def write(top, entries):
    shutil.rmtree(top, ignore_errors=True)
    os.mkdir(top)
    for name, entry in sorted(entries.items()):
        path = f"{top}/{name}"
        if entry.kind == "link":
            os.symlink(entry.value, path)
            continue
        if entry.kind == "folder":
            os.mkdir(path)
        else:
            with open(path, "wb") as file:
                file.write(entry.value)
        os.chmod(path, entry.mode)


def entry_at(path):
    mode = os.lstat(path).st_mode
    if stat.S_ISLNK(mode):
        return link(os.readlink(path))
    if stat.S_ISDIR(mode):
        return Entry("folder", None, stat.S_IMODE(mode))
    with open(path, "rb") as file:
        return Entry("file", file.read(), stat.S_IMODE(mode))


def read(top):
    return {
        os.path.relpath(f"{folder}/{name}", top): entry_at(f"{folder}/{name}")
        for folder, folders, files in os.walk(top)
        for name in folders + files
    }


class Endless(Exception):
    """A walk that follows links would never end."""


def seen_at(name, above=()):
    """Returns the entries that a reader who follows links finds at and below a path."""
    path = f"{TREE}/{name}"
    end = os.path.realpath(path)
    if not os.path.exists(path):
        return {name: Entry("broken", "nothing", 0)}
    if os.path.commonpath([end, TREE]) == end or end in above:
        raise Endless(name)
    if not end.startswith(TREE + "/"):
        return {name: Entry("outside", end, 0)}
    seen = {name: entry_at(end)}
    if os.path.isdir(end):
        for child in sorted(os.listdir(end)):
            seen |= seen_at(f"{name}/{child}", (*above, end))
    return seen


def finite_views(names):
    views = {}
    for name in names:
        try:
            views[name] = seen_at(name)
        except Endless:
            pass
    return views


def is_real(entry):
    return entry.kind in ["file", "folder"]


def sound_views(names):
    views = finite_views(names).items()
    return {name: seen for name, seen in views if all(map(is_real, seen.values()))}


def random_text(rng, folder, target, is_tame):
    direct = os.path.relpath(target, folder or ".")
    if is_tame or rng.random() < 0.6:
        return direct
    climb = f"/../{rng.choice(NAMES)}"
    return rng.choice([
        "..", f"../{direct}", direct + climb, rng.choice(NAMES), f"{TREE}/{target}",
        f"{TREE}/{target}{climb}", os.path.relpath("..", folder or ".") + f"/tree/{target}{climb}",
    ])


def random_release(rng, is_tame):
    """A tame release has only sound links, and modes that let everyone in."""
    entries, folders = {}, [""]
    for _ in range(18):
        folder = rng.choice(folders)
        name = os.path.join(folder, rng.choice(NAMES))
        if name in entries:
            continue
        roll = rng.random()
        if roll < 0.25 and name.count("/") < 2:
            folders.append(name)
            entries[name] = Entry("folder", None, 0o755 if is_tame else rng.choice([0o755, 0o700]))
        elif roll < 0.6 or not entries:
            modes = [0o644, 0o755, 0o444] + ([] if is_tame else [0o600])
            entries[name] = Entry("file", rng.choice(BYTES), rng.choice(modes))
        else:
            entries[name] = link(random_text(rng, folder, rng.choice(list(entries)), is_tame))
            if is_tame:
                write(TREE, entries)
                if name not in sound_views([name]):
                    del entries[name]
    return entries


def random_maze(rng):
    """Folders that are joined by path files, and by links that go out of the tree and come back."""
    folders = [""]
    for n in range(6):
        folders.append(os.path.join(rng.choice(folders), f"d{n}"))
    entries = {name: Entry("folder", None, 0o755) for name in folders[1:]}
    ways = folders + [".."]
    for n in range(4):
        folder, target = rng.choice(folders[1:]), rng.choice(folders[1:])
        entries[f"{folder}/p{n}"] = Entry("file", os.path.relpath(target, folder).encode(), 0o644)
        ways += [f"{folder}/p{n}/{os.path.relpath(end, target)}" for end in folders[1:]]
    for n in range(2):
        folder = rng.choice(folders[1:])
        top = rng.choice([TREE, os.path.relpath("..", folder) + "/tree"])
        entries[f"{folder}/l{n}"] = link(f"{top}/{rng.choice(ways)}")
    return entries


def flatten(rng, healthy, is_tame):
    write(TREE, healthy)
    views = sound_views(healthy)
    damaged = dict(healthy)
    for name, entry in healthy.items():
        roll = rng.random()
        if entry.kind != "link" or roll < 0.2:
            continue
        if roll < 0.45:
            damaged[name] = Entry("file", entry.value.encode(), 0o644)
        elif name in views:
            damaged |= views[name]
            if not is_tame and rng.random() < 0.2:
                spoil(rng, damaged, rng.choice(list(views[name])), name)
    return damaged


def spoil(rng, damaged, name, branch):
    """Changes one part of a copy, so that it may no longer be one."""
    entry = damaged[name]
    if entry.kind == "folder":
        damaged[name] = entry._replace(mode=0o755)
    elif name != branch and rng.random() < 0.7:
        damaged[name] = link(os.path.relpath(rng.choice(list(damaged)), os.path.dirname(name)))
    else:
        damaged[name] = entry._replace(value=rng.choice(BYTES), mode=rng.choice([0o644, 0o755]))


def older_release(healthy):
    def renumber(path):
        return "/".join(OLDER_NAMES.get(name, name) for name in path.split("/"))

    return {
        renumber(name): link(renumber(entry.value)) if entry.kind == "link" else entry
        for name, entry in healthy.items()
    }


def run(*options):
    """Returns the path, the text and the evidence of each link in the report."""
    done = subprocess.run([PROGRAM, "tree", *options], capture_output=True, text=True, timeout=60)
    assert done.stderr == "", done.stderr
    assert done.returncode == int("\ndoubtful " in "\n" + done.stdout), done
    return re.findall(r"^(?:linked|would link) (\S+) -> (\S+)\n  (.*)$", done.stdout, re.MULTILINE)


def with_links(entries, links):
    for name, text, _ in sorted(links, reverse=True):
        entries = {
            other: entry for other, entry in entries.items() if not other.startswith(name + "/")
        }
        entries[name] = link(text)
    return entries


def write_decisions(rng, healthy, damaged):
    """Asks for links that were there, or to twins, and keeps a few. Returns each name's text."""
    wishes = {}
    for name in rng.sample(sorted(damaged), min(len(damaged), 5)):
        was, roll = healthy.get(name, damaged[name]), rng.random()
        if roll < 0.2:
            wishes[name] = None
        elif damaged[name].kind == "link":
            wishes[name] = damaged[name].value
        elif was.kind == "link" and roll < 0.7:
            wishes[name] = was.value
        else:
            twin = rng.choice([other for other in damaged if damaged[other] == damaged[name]])
            wishes[name] = os.path.relpath(twin, os.path.dirname(name) or ".")
    with open("decisions", "w") as file:
        for name, text in wishes.items():
            print(f"link {name} -> {text}" if text else f"keep {name}", file=file)
    return wishes


def check_repair(damaged, options):
    write(TREE, damaged)
    links = run("--dry-run", *options)
    assert read(TREE) == damaged

    # Rebuilding a path file is the one thing that may change what a reader sees.
    path_files = [each for each in links if each[2].startswith("a file that holds this path")]
    for name, text, _ in path_files:
        assert damaged[name].value.decode().removeprefix("./") == text
    write(TREE, with_links(damaged, path_files))
    views = finite_views(damaged)

    write(TREE, damaged)
    assert run(*options) == links
    repaired = read(TREE)
    assert repaired == with_links(damaged, links)

    for name, text, _ in links:
        assert not text.startswith("/") and is_real(seen_at(name)[name])
    for name, before in views.items():
        after = seen_at(name)
        assert before.keys() == after.keys()
        for path, entry in before.items():
            assert entry.value == after[path].value, path
            assert entry.mode & ~after[path].mode & 0o555 == 0, path

    assert run(*options) == [] and read(TREE) == repaired
    return links


def outcome(*options):
    done = subprocess.run([PROGRAM, "tree", *options], capture_output=True, text=True, timeout=60)
    return done.returncode, done.stdout, done.stderr


def check_starter(rng, damaged, options):
    """Writes a starter file beside the tree and somewhere in it, and tries some of its lines."""
    write(TREE, damaged)
    usual, repaired = outcome(*options), read(TREE)

    write(TREE, damaged)
    folders = [name for name, entry in damaged.items() if entry.kind == "folder"]
    inside = os.path.join(rng.choice(folders + [""]), "starter")
    code, report, error = outcome(*options, "--starter", f"tree/{inside}")
    after = read(TREE)
    written = after.pop(inside, None)
    if written:
        assert (code, report, error) == usual and after == repaired
    else:
        assert (code, report) == (2, "") and "the repair needs" in error and after == damaged

    write(TREE, damaged)
    assert outcome(*options, "--starter", "starter") == usual and read(TREE) == repaired
    starter = entry_at("starter").value
    assert not written or written.value == starter
    assert run("--dry-run", "--decisions", "starter") == run("--dry-run")

    offers = re.findall(rb"^#(?:keep|link) .*\n", starter, re.MULTILINE)
    for line in rng.sample(offers, min(len(offers), 3)):
        with open("chosen", "wb") as file:
            file.write(starter.replace(b"\n" + line, b"\n" + line[1:], 1))
        run("--dry-run", "--decisions", "chosen")


counts = collections.Counter()
for seed in range(FIRST_SEED, FIRST_SEED + COUNT):
    rng = random.Random(seed)
    is_tame = seed % 3 == 0
    healthy = random_release(rng, is_tame)
    damaged = flatten(rng, healthy, is_tame)
    older = older_release(healthy)
    write("older", older)
    try:
        by_name = check_repair(damaged, [])
        for name, _, evidence in by_name:
            is_telling = os.path.basename(name) in ["a.so", "a.so.1", "v", "latest"]
            assert is_telling or evidence.startswith("a file that holds this path")

        links = check_repair(damaged, ["--older", "older"])
        assert read("older") == older
        assert not is_tame or read(TREE) == healthy

        for _ in range(5):
            write(TREE, random_maze(rng))
            for name, _, _ in run():
                assert is_real(seen_at(name)[name])

        wishes = write_decisions(rng, healthy, damaged)
        decided = check_repair(damaged, ["--decisions", "decisions"])
        repaired = read(TREE)
        for name, text in wishes.items():
            assert repaired.get(name) in [damaged[name], link(text)]

        options = rng.choice([[], ["--older", "older"], ["--decisions", "decisions"]])
        check_starter(rng, damaged, options)
    except (AssertionError, Endless):
        print(f"the tree with seed {seed} went wrong")
        raise
    counts.update(evidence.split(",")[0] for _, _, evidence in by_name + links + decided)

print(dict(counts))
assert len(counts) == 3, "some kind of damage was never repaired"
