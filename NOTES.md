# Notes

## Open questions
- **In a branch, whose owner is a folder compared with?** Its own twin's, and not that of each file
  below it. So two branches with the same mix of owners are linked, which takes nothing from anyone.

## Rules that must always hold
1. A duplicate becomes a link only if the link leads to exactly the same bytes.
2. Matching contents alone never justify a link.
3. No rebuilt link forms a loop or leaves the tree.
4. A link that already worked still leads to the same bytes, unless it led to a path file that
   has been rebuilt. README.md gives the limit for a link that leaves the tree.
5. I never lose a file, even if the repair is killed, the power fails or someone edits the tree
   meanwhile. If one turns up during a repair, I'm told where it is.
6. A dry run changes nothing, and the older release is never changed.
7. Nobody loses the right to read or run a copy, and nothing comes to run with other rights.

## Other rules
- A version is two or more numbers with dots between them. A single number only counts in the name
  of a library (.so, .a, .dylib, .dll, .lib), so `log` isn't linked to `log.1`.
- A short name links to the next longer one: `libblas.so -> libblas.so.3 -> libblas.so.3.12.0`. An
  alias links to the fullest name. If two separate files fit, the case is doubtful.
- If several older entries differ from a name only in version, none speaks for it.
- If an older link's target has changed version, and two separate files fit, the case is doubtful.
- If the older link's target has other bytes or is outside the tree, the names may still find one.
- If the names say "link" and the older release had a real entry there, the case is doubtful.
- A path file needs evidence, and a path that leads somewhere isn't enough. So a file `VERSION` that
  holds `3.12`, beside a folder `3.12`, is only listed.
- CR LF is a line ending, as LF is, so the form of a path that ends in either is no evidence.
- A file with the same bytes as one that was real in the older release is only rebuilt as a path
  file on the word of an older link. If the older link in its place leads to an ordinary file with
  its bytes, and has another text, it's a copy of that file.
- An empty file or folder is only linked on the word of the older release.
- A copy stays if it lets anyone read or run it whom the original doesn't, or whom a folder on the
  way to the original keeps out. If the original, or a folder that only the link's way enters, has
  another owner or group than the copy, it counts as allowing only what it allows all three of its
  owner, its group and others. Anyone may be in any group, and root counts as any other user.
- If a copy or its original is a setuid or setgid file, the two must agree in those bits, owner and
  group. Otherwise "it would run with other rights", unless the original also allows less. Those
  bits are ignored on folders.
- Both of those rules hold for everything in a branch. They also keep a branch if an existing link
  that climbs out of it would come to lead to a twin with other rights.
- A copy's other mode bits, times and extended attributes aren't compared, and go with it. A path
  file isn't a copy, so none of its rights are compared.
- Rebuilt links are relative. A path file is doubtful if its path is absolute, climbs above the
  tree even to come back, or doubles back as `a/../b` does. It's also doubtful if it climbs out
  of a branch that the older release had as a link, and so led elsewhere. That branch then stays.
- The program never looks outside the tree. A link that leaves it is assumed to come back wherever
  the end of its path fits. So `/build/tree/a/../y` keeps the branch `a` from being replaced, and
  `b/y -> /build/tree/a` keeps `a/x -> ../b` from being made. One that ends in `..`, or in the name
  of the tree or of a folder above it, is assumed to lead to the tree's top.
- Where a loop rests only on that guess, the entry stays, and the report says "a link may form a loop
  through b/y, which leaves the tree". The link that it names is on the loop.
- A link to a folder above itself is a loop, so `include/blas -> .` is doubtful. Following more than
  40 links counts as a loop too, as it does for Linux.
- Path files are rebuilt before copies are compared, so one inside a duplicate branch is reported
  as well as the branch.
- Twins aren't listed if they're empty, or if the older release had all of them as real entries.
  A folder that's listed speaks for the twins in it. A case lists at most ten possible originals.
- `.git`, `.hg`, `.svn`, other mounted disks, pipes and devices aren't looked into or linked to. A
  branch that has one of those or a broken link in it is never replaced.
- When one folder appears twice in the tree, a repair or a dry run refuses before any change, with
  exit code 2 and `relink: A and B are the same folder`. The paths are in byte order and start at the
  tree's top, which is `.`. That comes before an interrupted repair is settled, and covers what it set
  aside. The older release may have a folder twice.
- Nothing is removed from under a mount point in a set-aside branch. The run stops there.
- A part of the tree that can't be read stops the run before any change.
- One link that can't be made undoes the whole repair. That may be in a read-only folder, over a file
  that's open for writing, at a path of over 4,095 bytes or, for anyone but root, over a branch whose
  top folder is read-only.
- If a file or its original is edited before the commit, the repair is undone. An edit that was made
  through a new link stays in the original. If a new link itself was replaced, both versions are
  kept, and the run says where.
- After the commit, whatever is new, changed or open for writing when its turn comes to be removed
  is kept in `.relink-work`, and so is a copy whose original was just edited. The links stay and the
  rest is cleared away. The run names each on a line, prints no report and exits with 2. A new
  folder with nothing in it isn't kept.
- After an interruption, a file in `.relink-work` is only removed if a journal lists it, and the tree
  has the same bytes at its path, or it only holds its link's path. Anything else stops the run,
  which names it. Links that were set aside, empty folders on the way to a listed file, and
  `.partial-…` files beside the journal are removed.
- An original that's edited before a recovery keeps its old copy, which the run stops and names.
- On a disk that can't swap two names, such as NFS, a name is missing for a moment, or after a
  crash until the next run.
- Runs on the same folder wait for each other. A dry run refuses a tree whose repair was
  interrupted. The tree and the older release can't be inside each other.
- A repair refuses a TREE such as `release/latest/..` if it would replace a branch with that name.
