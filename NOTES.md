# Notes

## Open questions
- **How much evidence does a path file need?** The spec only says that for duplicates. A file
  `VERSION` that holds `3.12`, beside a folder `3.12`, is probably just text. So a path that leads
  somewhere isn't enough: the names, the form of the path or the older release have to agree.
- **Is a link to a folder above itself a loop?** It opens, but a walk that follows it never ends.
  It counts as a loop here, so `include/blas -> .` is listed as doubtful and isn't rebuilt.
- **Which wins when the names say "link" and the older release had a real file there?** Neither.
  The case is listed as doubtful.
- **What if an original is edited after a repair was committed, but before it was cleared away?**
  The next run can't tell that from a forged journal. So it keeps the old copy and asks the user to
  remove it, though an uninterrupted repair would have done so.
- **Should a copy stay if it has another owner or group, or a setuid bit?** Only the bits for reading
  and running are compared. So a private copy is linked to someone else's private original, and its
  owner can no longer read it. Listing these as doubtful would also list harmless mixed owners.
- **Must a repair guard against a program that's working inside a duplicate branch?** It keeps its
  hold on the folder after the swap, and a file that it writes there after the last check is lost,
  despite rule 5. Checking each file again as it's removed would all but close that gap. It would
  take a third reading, and stop the run if an original was edited just then.
- **May the program look outside the tree, to see where a link comes back?** It guesses. So with
  `door -> tree/a` outside, a link to `/door/../y` can come to show other bytes, despite rule 4. And
  `lib/x -> /usr/lib` makes a sound path file that leads to `lib` doubtful.
- **Should one link that can't be made undo all the others?** It does. For anyone but root, a
  duplicate branch whose top folder is read-only is enough. It could be listed as doubtful instead.

## Rules that must always hold
1. A duplicate becomes a link only if the link leads to exactly the same bytes.
2. Matching contents alone never justify a link.
3. No rebuilt link forms a loop or leaves the tree.
4. A link that already worked still leads to the same bytes, unless it led to a path file that
   has been rebuilt.
5. I never lose a file, even if the repair is killed, the power fails or someone edits the tree
   meanwhile.
6. A dry run changes nothing, and the older release is never changed.

## Other rules
- A version is two or more numbers with dots between them. A single number only counts in the name
  of a library (.so, .a, .dylib, .dll, .lib), so `log` isn't linked to `log.1`.
- A short name links to the next longer one: `libblas.so -> libblas.so.3 -> libblas.so.3.12.0`. An
  alias links to the fullest name. If two separate files fit, the case is doubtful.
- If the older link's target has other bytes or is outside the tree, the names may still find one.
- A file with the same bytes as one that was real in the older release is only rebuilt as a path
  file on the word of an older link. If the older link in its place leads to an ordinary file with
  its bytes, and has another text, it's a copy of that file.
- An empty file or folder is only linked on the word of the older release.
- A copy stays if it lets anyone read or run it whom the original doesn't, or whom a folder on the
  way to the original keeps out. That supposes one owner and one group. Its owner, other mode bits,
  times and extended attributes aren't compared, and go with it.
- Rebuilt links are relative. A path file is doubtful if its path is absolute, climbs above the
  tree even to come back, or doubles back as `a/../b` does. It's also doubtful if it climbs out
  of a branch that the older release had as a link, and so led elsewhere. That branch then stays.
- A link that leaves the tree is assumed to come back wherever the end of its path fits. So
  `/build/tree/a/../y` keeps the branch `a` from being replaced, and `b/y -> /build/tree/a` makes
  `a/x -> ../b` a loop. One that ends in `..`, or in the name of the tree or of a folder above it,
  is assumed to lead to the tree's top. Links outside the tree aren't looked at.
- Following more than 40 links counts as a loop, as it does for Linux.
- Path files are rebuilt before copies are compared, so one inside a duplicate branch is reported
  as well as the branch.
- Twins aren't listed if they're empty, or if the older release had all of them as real entries.
  A folder that's listed speaks for the twins in it. A case lists at most ten possible originals.
- `.git`, `.hg`, `.svn`, other mounted disks, pipes and devices aren't looked into or linked to. A
  branch that has one of those or a broken link in it is never replaced.
- A part of the tree that can't be read stops the run before any change. A link that can't be made,
  as in a read-only folder, over a file that's open for writing or at a path of over 4,095 bytes,
  undoes the whole repair.
- If a file or its original is edited during a repair, the repair is undone. An edit that was made
  through a new link stays in the original. If a new link itself was replaced, both versions are
  kept, and the run says where.
- After an interruption, a file in `.relink-work` is only removed if a journal lists it, and the tree
  has the same bytes at its path, or it only holds its link's path. Anything else stops the run,
  which names it. So does an original that has been edited since. Links that were set aside, empty
  folders on the way to a listed file, and `.partial-…` files beside the journal are removed.
- On a disk that can't swap two names, such as NFS, a name is missing for a moment, or after a
  crash until the next run.
- Runs on the same folder wait for each other. A dry run refuses a tree whose repair was
  interrupted. The tree and the older release can't be inside each other.
- A repair refuses a TREE such as `release/latest/..` if it would replace a branch with that name.
