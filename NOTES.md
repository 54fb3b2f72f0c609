# Notes

## Open questions
- **In a branch that was a link and stays, where does an older link that doesn't climb out lead?** To
  the branch's own entry, which is what that text named in the older release too. So `lib64/libblas.so`
  gets `libblas.so.3`, and not `../lib/libblas.so.3`. I read rule 13 that way.

## Rules that must always hold
1. A duplicate becomes a link only if the link leads to exactly the same bytes.
2. Matching contents alone never justify a link.
3. No rebuilt link forms a loop or leaves the tree.
4. A link that already worked still leads to the same bytes, unless it led to a path file that
   has been rebuilt. README.md gives the limit for a link that leaves the tree.
5. I never lose a file, even if the repair is killed, the power fails or someone edits the tree
   meanwhile. If one turns up during a repair, I'm told where it is.
6. A dry run changes nothing but a starter file outside the tree, and the older release is never
   changed.
7. Nobody loses the right to read or run a copy, and nothing comes to run with other rights.
8. What I keep is never replaced, alone or with a branch above it, and an entry that I ask a link
   for gets that link or none.
9. No line of my decisions can make a link that shows other bytes, loops, leaves the tree or takes
   anyone's rights.
10. A run that writes a starter file makes the same links, prints the same report and exits as it
    would without the option.
11. As written, a starter file decides nothing. Any one `#keep` or `#link` line in it works without
    its `#`: it may be refused, but it's no mistake.
12. Writing a starter never costs me a line that I picked, or a file that wasn't a starter.
13. A link that cites an older link names what that one named, versions apart.

## Other rules
What's said here of names and of the older release is for entries that no line of the decisions names.

- A version is two or more numbers with dots between them. A single number only counts in the name
  of a library (.so, .a, .dylib, .dll, .lib), so `log` isn't linked to `log.1`.
- A short name links to the next longer one: `libblas.so -> libblas.so.3 -> libblas.so.3.12.0`. An
  alias links to the fullest name. If two separate files fit, the case is doubtful.
- If several older entries differ from a name only in version, none speaks for it.
- If an older link's target has changed version, and two separate files fit, the names may still
  settle it. Otherwise the case is doubtful.
- Where a copy's path differs in a version from the older link's, the older text gets no preference.
  Every entry fits that has the copy's contents, and that the text names with versions apart in any
  of its parts. Two separate ones are a tie, as above, even if one is a link to the copy. Among names
  for one file, the link gets the one that its own name is short for, or else the one that follows the
  fewest links.
- If an older link's `..` would now end in another folder, as from a duplicate branch that stays, a
  copy gets the shortest path to what that link named.
- If the older link's target is gone, has other bytes or is outside the tree, the names may still find
  one.
- If the names say "link" and the older release had a real entry there, the case is doubtful.
- A path file needs evidence, and a path that leads somewhere isn't enough. So a file `VERSION` that
  holds `3.12`, beside a folder `3.12`, is only listed. It isn't listed if the older release had a
  readable file there whose text could also be a path, such as `3.11`, whether or not that leads
  anywhere. Any other real entry there is only a clue. An older file that can't be read is no error.
- CR LF is a line ending, as LF is, so the form of a path that ends in either is no evidence.
- A file with the same bytes as one that was real in the older release is only rebuilt as a path
  file on the word of an older link. If the older link in its place leads to an ordinary file with
  its bytes, and has another text, it's a copy of that file.
- An empty file or folder is only linked on the word of the older release, or of a `link` line.
- A copy stays if it lets anyone read or run it whom the original doesn't, or whom a folder on the
  way to the original keeps out. If the original, or a folder that only the link's way enters, has
  another owner or group than the copy, it counts as allowing only what it allows all three of its
  owner, its group and others. Anyone may be in any group, and root counts as any other user.
- If a copy or its original is a setuid or setgid file, the two must agree in those bits, owner and
  group. Otherwise "it would run with other rights", unless the original also allows less. Those
  bits are ignored on folders.
- Both of those rules hold for everything in a branch. They also keep a branch if an existing link
  that climbs out of it would come to lead to a twin with other rights.
- In a branch, a folder's owner is compared with its own twin's, and not with that of each file below
  it. So two branches with the same mix of owners are linked.
- A copy's other mode bits, times and extended attributes aren't compared, and go with it. A path
  file isn't a copy, so none of its rights are compared.
- Rebuilt links are relative. A path file is doubtful if its path is absolute, climbs above the
  tree even to come back, or doubles back as `a/../b` does. It's also doubtful if it climbs out
  of a branch that the older release had as a link, or that a line asks a link for, and so led
  elsewhere. That branch then stays, unless it still matches its original.
- The program never looks outside the tree. A link that leaves it is assumed to come back wherever
  the end of its path fits. So `/build/tree/a/../y` keeps the branch `a` from being replaced, and
  `b/y -> /build/tree/a` keeps `a/x -> ../b` from being made. One that ends in `..`, or in the name
  of the tree or of a folder above it, is assumed to lead to the tree's top.
- Where a loop rests only on that guess, the entry stays, and the report says "a link may form a loop
  through b/y, which leaves the tree". The link that it names is on the loop.
- A link to a folder above itself is a loop, so `include/blas -> .` is doubtful. Following more than
  40 links counts as a loop too, as it does for Linux.
- Path files are rebuilt before copies are compared, so one inside a duplicate branch is reported
  as well as the branch.
- Twins are listed under the first that's neither kept nor real in the older release, if there is one,
  and not at all if they're empty. A folder that's listed or kept speaks for the twins in it. A case
  lists at most ten possible originals.
- `.git`, `.hg`, `.svn`, other mounted disks, pipes and devices aren't looked into or linked to. A
  branch that has one of those or a broken link in it is never replaced.
- When one folder appears twice in the tree, a repair or a dry run refuses before any change, with
  exit code 2 and `relink: A and B are the same folder`. The paths are in byte order and start at the
  tree's top, which is `.`. That comes before an interrupted repair is settled, and covers what it set
  aside. The older release may have a folder twice.
- Nothing is removed from under a mount point in a set-aside branch. The run stops there.
- A part of the tree that can't be read stops the run before any change.
- One link that can't be made undoes the whole repair. That may be in a read-only folder, over a file
  that's open for writing, at a path of over 4,095 bytes or, for anyone but root, over a branch whose
  top folder is read-only.
- If a file or its original is edited before the commit, the repair is undone. An edit that was made
  through a new link stays in the original. If a new link itself was replaced, both versions are
  kept, and the run says where.
- After the commit, whatever is new, changed or open for writing when its turn comes to be removed
  is kept in `.relink-work`, and so is a copy whose original was just edited. The links stay and the
  rest is cleared away. The run names each on a line, prints no report and exits with 2. A new
  folder with nothing in it isn't kept.
- After an interruption, a file in `.relink-work` is only removed if a journal lists it, and the tree
  has the same bytes at its path, or it only holds its link's path. Anything else stops the run,
  which names it. Links that were set aside, empty folders on the way to a listed file, and
  `.partial-…` files beside the journal are removed.
- An original that's edited before a recovery keeps its old copy, which the run stops and names.
- On a disk that can't swap two names, such as NFS, a name is missing for a moment, or after a
  crash until the next run.
- Runs on the same folder wait for each other. A dry run refuses a tree whose repair was
  interrupted. The tree and the older release can't be inside each other.
- An option's FILE or DIR is refused if it goes into the tree and a link there leads it outside. That
  it goes in is judged by names: it starts with TREE as given or with its real path, or, if TREE is
  absolute, with the last names of that path.
- A repair refuses a TREE such as `release/latest/..` if it would replace a branch with that name.

### Decisions
- A `link` line splits at its first ` -> `. PATH and TEXT lose needless `.` parts and slashes, and so
  does the path in a file or an existing link before it's compared with TEXT. Other spaces count.
- A line of only spaces and tabs is blank. A byte order mark at the start of the file is skipped.
- A TEXT that's absolute, climbs above the tree or doubles back is refused, as a path file's is. It's
  taken as written, and no other version number is tried.
- A path file with its own `link` line may climb out of a branch that was a link.
- A `link` line for a branch says where the path files in it led, even if it's refused. If its TEXT
  leads to nothing, it's read by its names. If it leaves the tree, every climb out of the branch led
  elsewhere. If the older release had another link there, a path file has to pass by both.
- A refused entry has the clues that an older link would give, with the line in that link's place. It
  has none from names, or from the older release itself. A file that holds some other path than TEXT
  is judged as a copy.
- Path files are rebuilt first, each after those that it leads through, and otherwise those with a
  line first, in the file's order. Path files that only lead to each other are all refused.
- Among copies, the lines go before inferred links, in the file's order, so of two that close a loop
  the later is refused. A refused line is tried again after other links are made, since one may clear
  its way. If none does, it's listed with the first obstacle that it met.
- Apart from the climbs in a branch, a line only speaks for its own entry. If that was real in the
  older release, it still holds back a path file with the same bytes. Once it's a link it no longer
  does, so a later run may rebuild that.
- A kept entry can still be an original or a clue, and says nothing about its twins. A link can be
  kept too.
- A branch stays if any line's PATH is inside it, even if another line asks for its link. A TEXT that
  leads into it doesn't count. "line 1 of the decisions names something in it" is only given where
  nothing else is in the way, with the first such line. So a branch with a kept path file, whose twin
  is rebuilt, is listed as having other bytes.
- A line is a mistake if it has neither form, if an earlier line named its PATH, or if it asks for a
  link where there's one with another text. So is one whose PATH is absent, absolute, the top or not
  examined, or goes through `..` or a link. Each gets one message, in the file's order.
- The file is read before anything is changed. Its mistakes are only reported once an interrupted
  repair has been settled.
- If the file is in the tree and would be replaced, alone or with a branch, the run refuses with exit
  code 2, until a line keeps it or it's moved.

### The starter file
- It has the lines that README.md gives for each doubtful case. A line is left out if it can't be
  written, if it would be a mistake once the repair is done, or if the decisions name its own PATH.
  A dry run writes the same lines as a repair.
- The report's lines hide control characters, as the report does. A `#keep` or `#link` line has a
  name's own bytes, with a `/` after it or a `./` before it only where it would be misread without.
- A path that a file holds is written as it's held. The shortest path to a twin goes by names, and
  takes no short cut through a link. A clue that the report gives twice gets its lines twice.
- The file is written whole, once the plan is made and before any link is. So it stays if the repair
  then fails. A run that stops sooner, as for a mistake, leaves an earlier file of that name alone.
- It may be a pipe, or a link to a file. It can't be a link that leads to nothing, or be in the older
  release or in `.relink-work`.
- In the tree it has to be a new file, outside the branches that the repair compares, and the run
  can't be a dry one. Otherwise the run refuses with exit code 2.
- An existing file is judged before the tree is read, and again as it's replaced. One that can't be
  read stays. A name such as `/dev/stdout` counts as a device, even if the shell has sent it to a file.
- The branches that a repair compares are each one that it replaces, its original, and any folder
  that a link in either leads to.
