# Reviews

## 2027-01-08, at 1623da1
Tried, with the built program:
- 30,000 random trees with hard links, existing links and both kinds of damage. Each had a dry run and
  a repair, for up to three rounds that each took one more line from the starter file. No copy
  changed its bytes, no new link dangled or left the tree, and no offered line was a mistake.
- 671 repairs that were killed twice at random and then run again, runs at once on a tree and on a
  folder in it, and a program opening a copy for writing meanwhile. Each tree came out right.
- A starter file as a pipe, a device, a link, a hard link and in the tree, the program piped into
  itself, a run from inside a branch, names that are odd or aren't UTF-8, and large trees.

Not tried: bind mounts, NFS, a real power cut, and running as anyone but root.

### Bugs, worst first
**1. A path file is linked to the wrong file, in a branch that my decisions say was a link.**

    mkdir -p t/pkg/inc
    printf ../conf.h > t/pkg/inc/conf.h
    cp -a t/pkg/inc t/inc
    echo right > t/pkg/conf.h
    echo wrong > t/conf.h
    echo 'link inc -> pkg/inc' > d
    relink t --decisions d

`inc/conf.h` should show `right`, since `inc` is an exact duplicate of `pkg/inc` and the line asks for
that link. Failing that, it should stay and be listed, as it is when an older release has the same
link: "the path climbs out of what was a linked folder, so it led elsewhere".

The program prints `linked inc/conf.h -> ../conf.h`, which shows `wrong`. It then refuses the line with
"its contents differ from those of pkg/inc", a difference that it has just made. NOTES.md says that a
line only speaks for its own entry, but here that's a wrong link, made against what I said.

**2. Many links to one large folder take time in proportion to links times files.**

Put 98,000 small files with different bytes below `t/data`, 500 to a folder. Add 10,000 files
`t/tests/cN/data` that each hold `../../data`, with no line ending, and run `relink t --dry-run`.

It should take a few seconds, as it does if those files hold the path of one of the small folders
(3.6 s). It took 91 s. With 2,000 such files it took 26 s, and with none 1.5 s. The machine's speed
varied: a later repair of the 2,000 took 13.5 s. The numbers of links were right.

**3. A case that NOTES.md calls doubtful is linked by its name.**

The older release has `libblas.so -> libopen-r0.3.20.so`, and that file. The tree has four files with
the same bytes: `libblas.so`, `libblas.so.3`, `libopen-r0.3.27.so` and `libopen-r0.3.28.so`.
Run `relink t --older o`.

`libblas.so` should be doubtful: "If an older link's target has changed version, and two separate files
fit, the case is doubtful." The names are only to step in if that target has other bytes or is outside
the tree. The program links it to `libblas.so.3`, and never mentions the older link. The bytes are right.

**4. A branch with an alias's name isn't listed when a kept path file holds it back.**

`t/v-1.0` has an ordinary file `a.so.1`, and `a.so`, which holds `a.so.1`. `t/latest` is a copy of that
folder. The decisions say `keep latest/a.so`.

`latest` should be listed: "a branch with a kept path file, whose twin is rebuilt, is listed as having
other bytes" (NOTES.md). It is if it's called `v`. Here the report only lists `latest/a.so.1`, as "only
the contents match", and has no case for `latest`, which would have been linked without the line.

### Gaps for the owner to decide
README.md or NOTES.md allows each of these. I saw each happen, and each could hurt a user.
- **An ordinary file can be replaced.** `tests/dir.txt` holds `../data` with no line ending, and `data`
  exists. It becomes a link, with exit code 0, even with an older release if the file is new since.
- **With no older release and no line, bug 1 is silent.** Both `conf.h` path files are linked, the exit
  code is 0, and `inc/conf.h` shows `wrong`. Nothing says that `inc` was a duplicate of `pkg/inc`.
- **A line from the starter file can cost a branch its link.** `lapack` is a copy of `lapack-3.12`, which
  has a folder `lib` and a file `lib64` that holds `lib`. A dry run would link `lapack`, and offers
  `link lapack-3.12/lib64 -> lib`. With that line `lapack` stays, as having other bytes, and one doubtful
  case becomes three. With the next starter file's `link lapack/lib64 -> lib` too, it stays because a
  line names something in it.
- **Edits to a starter file are lost without a word** if the command that wrote it is run again.
- **ACLs and other extended attributes go with the copy.** A copy with mode 750, whose ACL lets one more
  user read and run it, is linked to an original with no ACL, with exit code 0. Rule 7 says that nobody
  loses that right.
- **A copy can become writable by anyone.** `run`, with mode 755, is linked to `run-1.0`, with mode 777.
- **A link that leaves the tree can come to show other bytes,** with exit code 0, as in README.md's
  example of `/door/../y`.
- **A starter file can act on a terminal.** A name's escape codes are in its `#keep` and `#link` lines.
- **A starter file may be named through the older release.** If `o/notes` is a link to a file outside,
  `--older o --starter o/notes` replaces that file, so `o/notes` shows other bytes. NOTES.md allows a
  link to a file, but also says that FILE can't be in the older release.
