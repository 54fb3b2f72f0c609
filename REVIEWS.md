# Reviews

## 2027-01-08, at 1623da1
Tried, with the built program:
- 30,000 random trees with hard links, existing links and both kinds of damage. Each had a dry run and
  a repair, for up to three rounds that each took one more line from the starter file. No copy
  changed its bytes, no new link dangled or left the tree, and no offered line was a mistake.
- 671 repairs that were killed twice at random and then run again, runs at once on a tree and on a
  folder in it, and a program opening a copy for writing meanwhile. Each tree came out right.
- A starter file as a pipe, a device, a link, a hard link and in the tree, the program piped into
  itself, a run from inside a branch, names that are odd or aren't UTF-8, and large trees.

Not tried: bind mounts, NFS, a real power cut, and running as anyone but root.

### Bugs, worst first
**1. A path file is linked to the wrong file, in a branch that my decisions say was a link.**

    mkdir -p t/pkg/inc
    printf ../conf.h > t/pkg/inc/conf.h
    cp -a t/pkg/inc t/inc
    echo right > t/pkg/conf.h
    echo wrong > t/conf.h
    echo 'link inc -> pkg/inc' > d
    relink t --decisions d

`inc/conf.h` should show `right`, since `inc` is an exact duplicate of `pkg/inc` and the line asks for
that link. Failing that, it should stay and be listed, as it is when an older release has the same
link: "the path climbs out of what was a linked folder, so it led elsewhere".

The program prints `linked inc/conf.h -> ../conf.h`, which shows `wrong`. It then refuses the line with
"its contents differ from those of pkg/inc", a difference that it has just made. NOTES.md says that a
line only speaks for its own entry, but here that's a wrong link, made against what I said.

**2. Many links to one large folder take time in proportion to links times files.**

Put 98,000 small files with different bytes below `t/data`, 500 to a folder. Add 10,000 files
`t/tests/cN/data` that each hold `../../data`, with no line ending, and run `relink t --dry-run`.

It should take a few seconds, as it does if those files hold the path of one of the small folders
(3.6 s). It took 91 s. With 2,000 such files it took 26 s, and with none 1.5 s. The machine's speed
varied: a later repair of the 2,000 took 13.5 s. The numbers of links were right.

**3. A case that NOTES.md calls doubtful is linked by its name.**

The older release has `libblas.so -> libopen-r0.3.20.so`, and that file. The tree has four files with
the same bytes: `libblas.so`, `libblas.so.3`, `libopen-r0.3.27.so` and `libopen-r0.3.28.so`.
Run `relink t --older o`.

`libblas.so` should be doubtful: "If an older link's target has changed version, and two separate files
fit, the case is doubtful." The names are only to step in if that target has other bytes or is outside
the tree. The program links it to `libblas.so.3`, and never mentions the older link. The bytes are right.

**4. A branch with an alias's name isn't listed when a kept path file holds it back.**

`t/v-1.0` has an ordinary file `a.so.1`, and `a.so`, which holds `a.so.1`. `t/latest` is a copy of that
folder. The decisions say `keep latest/a.so`.

`latest` should be listed: "a branch with a kept path file, whose twin is rebuilt, is listed as having
other bytes" (NOTES.md). It is if it's called `v`. Here the report only lists `latest/a.so.1`, as "only
the contents match", and has no case for `latest`, which would have been linked without the line.

### Gaps for the owner to decide
README.md or NOTES.md allows each of these. I saw each happen, and each could hurt a user.
- **An ordinary file can be replaced.** `tests/dir.txt` holds `../data` with no line ending, and `data`
  exists. It becomes a link, with exit code 0, even with an older release if the file is new since.
- **With no older release and no line, bug 1 is silent.** Both `conf.h` path files are linked, the exit
  code is 0, and `inc/conf.h` shows `wrong`. Nothing says that `inc` was a duplicate of `pkg/inc`.
- **A line from the starter file can cost a branch its link.** `lapack` is a copy of `lapack-3.12`, which
  has a folder `lib` and a file `lib64` that holds `lib`. A dry run would link `lapack`, and offers
  `link lapack-3.12/lib64 -> lib`. With that line `lapack` stays, as having other bytes, and one doubtful
  case becomes three. With the next starter file's `link lapack/lib64 -> lib` too, it stays because a
  line names something in it.
- **Edits to a starter file are lost without a word** if the command that wrote it is run again.
- **ACLs and other extended attributes go with the copy.** A copy with mode 750, whose ACL lets one more
  user read and run it, is linked to an original with no ACL, with exit code 0. Rule 7 says that nobody
  loses that right.
- **A copy can become writable by anyone.** `run`, with mode 755, is linked to `run-1.0`, with mode 777.
- **A link that leaves the tree can come to show other bytes,** with exit code 0, as in README.md's
  example of `/door/../y`.
- **A starter file can act on a terminal.** A name's escape codes are in its `#keep` and `#link` lines.
- **A starter file may be named through the older release.** If `o/notes` is a link to a file outside,
  `--older o --starter o/notes` replaces that file, so `o/notes` shows other bytes. NOTES.md allows a
  link to a file, but also says that FILE can't be in the older release.

## 2027-01-08, a second review, at f42a260
The code hasn't changed since the review above, and its findings aren't repeated here.

Tried, with the built program:
- Older releases that differ from the tree: a version added beside an old one, an entry that has
  become a link since, a branch that stays, and thousands of versioned names. All the bugs are there.
- 1,832 repairs of one tree, each with EIO, ENOSPC, SIGINT, SIGTERM or SIGKILL set for one of its
  system calls, with and without a disk that can swap names. A second run always ended with the right
  tree, and "nothing was changed" was always true.
- Root with no capabilities, so that modes count: read-only, unreadable and other people's folders.
- Paths near 4,095 bytes, branches 1,100 folders deep, odd ways to give the options, 30,000 links in
  one repair, and 50,000 twins with a line for each.

Not tried: bind mounts, real NFS, a real power cut, and running as another user.

### Bugs, worst first
The examples are for bash.

**1. A new version's short name is linked to the previous version, with exit code 0.**

    mkdir -p o/lapack-3.11.0 t/lapack-3.{11,12}{,.0}
    echo 'int dgemm();' | tee o/lapack-3.11.0/lapack.h t/lapack-3.{11,12}{,.0}/lapack.h
    ln -s lapack-3.11.0 o/lapack-3.11
    relink t --older o

`lapack-3.12` should be linked to `lapack-3.12.0`, as it is without `--older`, or else be doubtful. The
older link is about 3.11, which is still there. Only the matching contents tie 3.12 to 3.11.0.

The program prints `linked lapack-3.12 -> lapack-3.11.0` and "0 doubtful cases", and never mentions
`lapack-3.12.0`. The bytes are right today, but the link will miss a fix to 3.12.0, and break when
3.11.0 is dropped. It happens inside folders too: from the older link `sdk-1.0/a.h -> ../v-1.0/a.h` it
makes `sdk-2.0/a.h -> ../v-1.0/a.h`, although `v-2.0/a.h` is there with the same bytes.

**2. A path file is neither rebuilt nor listed if the older release had a real entry there.**

    mkdir -p o/lib o/lib64 t/lib
    seq 9000 > o/lib/libblas.so.3
    ln -s libblas.so.3 o/lib/libblas.so
    seq 9001 > t/lib/libopenblas.so.0
    printf libopenblas.so.0 > t/lib/libblas.so.3
    printf libblas.so.3 > t/lib/libblas.so
    printf lib > t/lib64
    relink t --older o --starter s

`lib/libblas.so.3` and `lib64` should be listed, with exit code 1, as they are without `--older`.
NOTES.md says that a file whose path leads somewhere, with no evidence, is listed. These were a large
file and a folder, so the older release doesn't show that they're ordinary text.

The program links `lib/libblas.so`, prints "1 link rebuilt, 0 doubtful cases", writes an empty starter
file and exits with 0. The library is now 16 bytes of text, and `lib64` is still a file.

**3. A copy in a branch that was a link is linked to a file that the older link never led to.**

    mkdir -p o/pkg/inc t/pkg/inc t/inc
    echo same | tee {o,t}/conf.h {o,t}/pkg/conf.h t/pkg/inc/conf.h t/inc/conf.h
    ln -s ../conf.h o/pkg/inc/conf.h
    ln -s pkg/inc o/inc
    echo 'keep inc' > d
    relink t --older o --decisions d

`inc/conf.h` should lead to `pkg/conf.h`, as it does in the older release, or else stay. README.md says
that the new link leads where the older one did. Only its contents speak for the `conf.h` at the top.

The program links it to that one, citing "the older release has the link pkg/inc/conf.h -> ../conf.h",
and exits with 0. It makes the same link with no decisions, if `inc` stays because it has one more file.
Unlike bug 1 of the first review, this is a copy, there's an older release, and the bytes are right today.

**4. With an older release, a folder of versioned names takes time in proportion to its size squared.**

Put 20,000 small files with different bytes in `o/data`, named `case-0.0.mtx` to `case-199.99.mtx`. Give
each a link `o/tests/NAME -> ../data/NAME`. Make `t` a copy of `o` with the links turned into copies, and
run `relink t --older o --dry-run`.

It should take about a second, as it does if the names are like `case-199x99.mtx` (0.6 s). It took 54 s.
With 10,000 files it took 12 s and with 40,000 it took 290 s, both beside other work. The numbers of
links were right.

**5. A case can list twenty possible originals.**

The older release has `y -> z-1.0`, and that file. The tree has `y`, `y-1.1` to `y-1.12` and `z-1.1` to
`z-1.12`, all with the same bytes. NOTES.md says "A case lists at most ten possible originals". The case
for `y` lists ten of the `z` files, says "and 2 more candidates", and goes on to the `y` files.

### Gaps for the owner to decide
The documents allow each of these, or don't say. I saw each happen, and each could hurt a user.
- **One real entry in the older release can hide a new duplicate.** It has only `libblas.so.3`. The tree
  has that and a copy, `libblas.so.4`. Nothing is listed and the exit code is 0. Without `--older` it's 1.
- **`latest` can be linked to a version that's no longer the latest.** The older release has
  `latest -> v-1.0`. The tree adds `v-1.1`, with the same bytes. `latest` is linked to `v-1.0`, with exit
  code 0 and no word of `v-1.1`.
- **A flattened link to something missing or outside can go unlisted.** `libblas.so.3` holds
  `/usr/lib/libopenblas.so.0`, and `libblas.so` is linked to that text, with exit code 0.
- **A bare git repository in the tree is repaired like any folder.** With the branches `stable` and
  `release-1.2` at one commit, `r.git/refs/heads/stable` becomes a link. A push to `release-1.2` then
  moves `stable` too.
- **A repair that stops after its commit is never reported.** The next run says "finished an interrupted
  repair" and "0 links rebuilt", so nothing says which entries were replaced, or why.
- **A branch with a folder that I can't write leaves the repair unfinished.** If someone else owns that
  folder, the link is made, but the branch stays in `.relink-work`. Later runs exit with 2, dry runs too,
  until someone with the right removes it.
- **Unpacking the release again over an interrupted repair takes one run for each swapped file.** Each
  run stops and names one that "was replaced during a repair", though both versions have the same bytes.
- **A dry run can pass where the repair can't.** A large file that I can't read, and whose size no other
  file has, only stops the repair. Nothing is changed.
