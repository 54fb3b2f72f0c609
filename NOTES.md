# Notes

## Rules that must always hold
1. A duplicate becomes a link only if the link leads to exactly the same bytes.
2. Matching contents alone never justify a link.
3. No rebuilt link forms a loop or leaves the tree.
4. A link that already worked still leads to the same bytes, unless it led to a path file that
   has been rebuilt. README.md gives the limit for a link that leaves the tree.
5. I never lose a file, even if the repair is killed, the power fails or someone edits the tree
   meanwhile. If one turns up during a repair, I'm told where it is.
6. A dry run changes nothing but a starter file outside the tree, and the older release is never
   changed.
7. Nobody loses the right to read or run a copy, and nothing comes to run with other rights.
8. What I keep is never replaced, alone or with a branch above it, and an entry that I ask a link
   for gets that link or none.
9. No line of my decisions can make a link that shows other bytes, loops, leaves the tree or takes
   anyone's rights.
10. A run that writes a starter file makes the same links, prints the same report and exits as it
    would without the option.
11. As written, a starter file decides nothing. Any one `#keep` or `#link` line in it works without
    its `#`: it may be refused, but it's no mistake.
12. Writing a starter never costs me a line that I picked, or a file that wasn't a starter.
13. A link that cites an older link names what that one named, versions apart.

## Other rules
These add to SPEC.md and README.md. What's said of names and of the older release is for entries that
no line of the decisions names.

### Names and copies
- A version is two or more numbers with dots between them. A single number only counts in the name
  of a library (.so, .a, .dylib, .dll, .lib), so `log` isn't linked to `log.1`.
- A short name links to the next longer one: `libblas.so -> libblas.so.3 -> libblas.so.3.12.0`. An
  alias links to the fullest name. If two separate files fit, the case is doubtful.
- An empty file or folder is only linked on the word of the older release, or of a `link` line.

### The older release
- If several older entries differ from a name only in version, none speaks for it.
- If the names say "link" and the older release had a real entry there, the case is doubtful.
- An older link settles nothing if its target is gone, has other bytes or is outside the tree, or if
  a version has changed and two separate files fit. The names may still find the original. Otherwise
  the case is doubtful.
- Where a copy's path differs in a version from the older link's, every entry fits that has the copy's
  contents, and that the older text names with versions apart in any of its parts. One that's a link
  to the copy counts as a separate file. Among names for one file, the link gets the one that its own
  name is short for, or else the one that follows the fewest links.
- In a branch that was a link and stays, an older link that doesn't climb out leads to the branch's own
  entry. So `lib64/libblas.so` gets `libblas.so.3`, and not `../lib/libblas.so.3`. Wherever an older
  link's `..` would now end in another folder, a copy gets the shortest path to what that link named.

### Path files
- CR LF is a line ending, as LF is, so the form of a path that ends in either is no evidence.
- An older file's text can take a path file with no evidence off the report, whether or not that text
  leads anywhere. Any other real entry there is only a clue. An older file that can't be read is no error.
- A file with the same bytes as one that was real in the older release is only rebuilt as a path
  file on the word of an older link. If the older link in its place leads to an ordinary file with
  its bytes, and has another text, it's a copy of that file.
- A path file is doubtful if it climbs out of a branch that was a link, and so led elsewhere. That
  branch then stays, unless it still matches its original. An older link or a `link` line says where
  the branch led, and if they differ, the path file has to pass by both.
  - An older link that leaves the release, or is broken, holds back no path file. So one that climbs
    out of its branch may be linked to the wrong file.
  - A line counts even if it's refused. If its TEXT leads to nothing, it's read by its names. If it
    leaves the tree, every climb out of the branch led elsewhere.

### Loops and ways out of the tree
- Rebuilt links are relative. A path file's path, or a line's TEXT, is refused if it's absolute, climbs
  above the tree even to come back, or doubles back as `a/../b` does.
- A link to a folder above itself is a loop, so `include/blas -> .` is doubtful. Following more than
  40 links counts as a loop too, as it does for Linux.
- An existing link that leaves the tree is assumed to come back wherever the end of its path fits. So
  `/build/tree/a/../y` keeps the branch `a` from being replaced, and `b/y -> /build/tree/a` keeps
  `a/x -> ../b` from being made. One that ends in `..`, or in the name of the tree or of a folder above
  it, is assumed to lead to the tree's top.
- Where a loop rests only on that guess, the entry stays, and the report says "a link may form a loop
  through b/y, which leaves the tree". The link that it names is on the loop.

### Rights
- A copy stays if it lets anyone read or run it whom the original doesn't, or whom a folder on the
  way to the original keeps out. If the original, or a folder that only the link's way enters, has
  another owner or group than the copy, it counts as allowing only what it allows all three of its
  owner, its group and others. Anyone may be in any group, and root counts as any other user.
- If a copy or its original is a setuid or setgid file, the two must agree in those bits, owner and
  group. Otherwise "it would run with other rights", unless the original also allows less. Those
  bits are ignored on folders.
- Both of those rules hold for everything in a branch. They also keep a branch if an existing link
  that climbs out of it would come to lead to a twin with other rights.
- In a branch, a folder's owner is compared with its own twin's, and not with that of each file below
  it. So two branches with the same mix of owners are linked.
- A copy's other mode bits, times and extended attributes aren't compared, and go with it.

### The order of the links
- Path files are rebuilt before copies are compared, so one inside a duplicate branch is reported as
  well as the branch. Each comes after those that it leads through, and otherwise those with a line
  come first, in the file's order. Path files that only lead to each other are all refused.
- Among copies, the lines go before inferred links, in the file's order, so of two that close a loop
  the later is refused. A refused line is tried again after other links are made, since one may clear
  its way. If none does, it's listed with the first obstacle that it met.

### The report
- Twins are listed under the first that's neither kept nor real in the older release, if there is one,
  and not at all if they're empty. A folder that's listed or kept speaks for the twins in it.
- A case can list twenty possible originals, ten by the older link and ten by name.
- An entry whose line is refused has the clues that an older link would give, with the line in that
  link's place. It has none from names, or from the older release itself.
- "line 1 of the decisions names something in it" is only given where nothing else is in a branch's
  way, with the first such line. So a branch that a kept path file makes differ from its original is
  listed as having other bytes. If that branch has an alias's name, it isn't listed.

### Reading the decisions
- A `link` line splits at its first ` -> `. PATH and TEXT lose needless `.` parts and slashes, and so
  does the path in a file or an existing link before it's compared with TEXT. Other spaces count.
- A line of only spaces and tabs is blank. A byte order mark at the start of the file is skipped.
- A line is a mistake if it has neither form, if an earlier line named its PATH, or if it asks for a
  link where there's one with another text. So is one whose PATH is absent, absolute, the top or not
  examined, or goes through `..` or a link. Each gets one message, in the file's order.
- The file is read before anything is changed. Its mistakes are only reported once an interrupted
  repair has been settled.
- If the file is in the tree and would be replaced, alone or with a branch, the run refuses with exit
  code 2, until a line keeps it or it's moved.

### What a decision does
- A TEXT is taken as written, and no other version number is tried. A file that holds some other path
  than TEXT is judged as a copy.
- Apart from the climbs in a branch, a line only speaks for its own entry. If that was real in the
  older release, it still holds back a path file with the same bytes. Once it's a link it no longer
  does, so a later run may rebuild that.
- A kept entry can still be an original or a clue. A link can be kept too.
- A PATH inside a branch keeps that branch even if another line asks for its link. A TEXT that leads
  into it doesn't.

### The starter file
- A dry run writes the same lines as a repair.
- The report's lines hide control characters, as the report does. A `#keep` or `#link` line has a
  name's own bytes, with a `/` after it or a `./` before it only where it would be misread without.
- A path that a file holds is written as it's held. The shortest path to a twin goes by names, and
  takes no short cut through a link. A clue that the report gives twice gets its lines twice.
- The file is written whole, once the plan is made and before any link is. So it stays if the repair
  then fails. A run that stops sooner, as for a mistake, leaves an earlier file of that name alone.
- It may be a link to a file, but not one that leads to nothing. It can't be in `.relink-work`.
- An existing file is judged before the tree is read, and again as it's replaced. One that can't be
  read stays. A name such as `/dev/stdout` counts as a device, even if the shell has sent it to a file.
- The branches that a repair compares, where a starter file can't go, are each one that it replaces,
  its original, and any folder that a link in either leads to.

### What a run looks at, and what it refuses
- `.git`, `.hg`, `.svn`, other mounted disks, pipes and devices aren't looked into or linked to. A
  branch that has one of those or a broken link in it is never replaced.
- A part of the tree that can't be read stops the run before any change.
- When one folder appears twice in the tree, a repair or a dry run refuses before any change, with
  exit code 2 and `relink: A and B are the same folder`. The paths are in byte order and start at the
  tree's top, which is `.`. That comes before an interrupted repair is settled, and covers what it set
  aside. The older release may have a folder twice.
- The tree and the older release can't be inside each other.
- An option's FILE or DIR is refused if it goes into the tree and a link there leads it outside. That
  it goes in is judged by names: it starts with TREE as given or with its real path, or, if TREE is
  absolute, with the last names of that path.
- A repair refuses a TREE such as `release/latest/..` if it would replace a branch with that name.
- Runs on the same folder wait for each other. A dry run refuses a tree whose repair was interrupted.

### Making the links, and recovering
- One link that can't be made undoes the whole repair. That may be in a read-only folder, over a file
  that's open for writing, at a path of over 4,095 bytes or, for anyone but root, over a branch whose
  top folder is read-only.
- On a disk that can't swap two names, such as NFS, a name is missing for a moment, or after a
  crash until the next run.
- If a file or its original is edited before the commit, the repair is undone. An edit that was made
  through a new link stays in the original. If a new link itself was replaced, both versions are
  kept, and the run says where.
- After the commit, whatever is new, changed or open for writing when its turn comes to be removed
  is kept in `.relink-work`, and so is a copy whose original was just edited. The links stay and the
  rest is cleared away. The run names each on a line, prints no report and exits with 2. A new
  folder with nothing in it isn't kept.
- Nothing is removed from under a mount point in a set-aside branch. The run stops there.
- After an interruption, a file in `.relink-work` is only removed if a journal lists it, and the tree
  has the same bytes at its path, or it only holds its link's path. Anything else, such as a copy whose
  original has been edited since, stops the run, which names it. Links that were set aside, empty
  folders on the way to a listed file, and `.partial-…` files beside the journal are removed.
