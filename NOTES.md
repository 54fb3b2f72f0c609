# Notes

## Open questions
- **How much evidence does a path file need?** The spec only says that for duplicates. A file
  `VERSION` that holds `3.12`, beside a folder `3.12`, is probably just text. So a path that leads
  somewhere isn't enough: the names, the form of the path or the older release have to agree.
- **Is a link to a folder above itself a loop?** It opens, but a walk that follows it never ends.
  It counts as a loop here, so `include/blas -> .` is listed as doubtful and isn't rebuilt.
- **Which wins when the names say "link" and the older release had a real file there?** Neither.
  The case is listed as doubtful.

## Rules that must always hold
1. A duplicate becomes a link only if the link leads to exactly the same bytes.
2. Matching contents alone never justify a link.
3. No rebuilt link forms a loop or leaves the tree.
4. A link that already worked still leads to the same bytes, unless it led to a path file that
   has been rebuilt.
5. I never lose a file, even if the repair is killed, the power fails or someone edits the tree
   meanwhile.
6. A dry run changes nothing, and the older release is never changed.
