// Works out which links to rebuild in a tree, and which cases are doubtful.
import ./contents { Contents }
import ./copies
import ./decisions { Decisions }
import ./draft { Draft }
import ./evidence
import ./findings { Clue, Doubt, Plan, Reason }
import ./path_files
import ./precedents { Precedent, Precedents }
import ./tree { Id, Tree }

// With no older release, pass an empty tree.
pub fn plan(take scanned: Tree, older: Tree, decisions: Decisions = Decisions.new()) -> Plan {
  // Matching contents alone never justify a link.
  claim evidence.are_justified(result.links, scanned.names(), Precedents.of(scanned, older))
  claim every link in result.links { decisions.are_cited_truly_by(link) }

  // What's kept is never replaced, and an entry that a line asks a link for gets that link or none.
  claim every link in result.links { decisions.are_obeyed_by(link) }

  // No link joins the plan without the draft's checks.
  claim never uses Draft.record except [Draft.link_copy, Draft.link_path_file]

  precedents = Precedents.of(scanned, older)
  var draft = Draft.new(scanned, decisions)
  var doubts = path_files.link_all(edit draft, precedents, older)

  // Linking a copy changes nobody's contents, so these stay right from here on.
  contents = Contents.of(draft.tree)
  suspects = Set.of(doubts.keys())
  for id, doubt in copies.link_all(edit draft, contents, precedents, suspects) {
    if not suspects.has(id) { doubts[id] = doubt }
  }

  doubts.retain((id, _) => draft.tree.is_present(id) and draft.tree.is_real(id))
  for group in copies.remaining_twins(draft.tree, contents, precedents, decisions) {
    add_twins(edit doubts, draft, precedents, group)
  }

  var listed = List<Doubt>()
  for id, doubt in doubts {
    asked = decisions.about(draft.tree, id)?.reason()
    listed.push(with_precedent(doubt, asked, precedents.at(id)))
  }

  Plan { links: draft.links, doubts: listed.sorted_by(doubt => doubt.path[..]) }
}

// The entries that nothing else is known about make one case between them, unless each is kept or
// was real in the older release. One that's doubtful already gets a twin as a further clue, if
// possible one that may not be named anywhere else.
fn add_twins(edit doubts: Map<Id, Doubt>, draft: Draft, precedents: Precedents, group: [Id]) {
  within = draft.tree
  unexplained = group.filter(id => not doubts.has(id))
  for id in group {
    edit doubt = doubts.get(id) else continue
    twin = unexplained.first() else (if id == group[0] { group[1] } else { group[0] })
    doubt.clues.push_unique(:same_bytes(within.path(twin)))
  }

  subject = unexplained.first_where(id => not precedents.was_real(id) and not draft.is_decided(id))
    else return
  clues = unexplained.filter(id => id != subject).map(id => Clue.same_bytes(within.path(id)))
  if not clues.is_empty() {
    doubts[subject] = Doubt { path: within.path(subject), obstacle: :contents_only, clues }
  }
}

// A line that asks for a link takes the place of whatever the older release had.
fn with_precedent(take doubt: Doubt, asked: Reason?, precedent: Precedent?) -> Doubt {
  match (asked, precedent) {
    (some(reason), _) => doubt.clues.push_unique(:suggests(reason))
    (none, some(:link(older))) => doubt.clues.push_unique(:suggests(older.reason()))
    (none, some(:real(_, path))) => doubt.clues.push(:older_real(path))
    (none, none) => {}
  }

  doubt
}
