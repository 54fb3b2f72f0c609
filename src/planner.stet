// Works out which links to rebuild in a tree, and which cases are doubtful.
import ./contents { Contents }
import ./copies
import ./draft { Draft }
import ./findings { Clue, Doubt, Plan }
import ./path_files
import ./tree { Id, Tree }

pub fn plan(take scanned: Tree) -> Plan {
  var draft = Draft.new(scanned)
  var doubts = path_files.link_all(edit draft)

  // Linking a copy changes nobody's contents, so these stay right from here on.
  contents = Contents.of(draft.tree)
  for id, doubt in copies.link_all(edit draft, contents, Set.of(doubts.keys())) {
    doubts[id] = doubt
  }

  doubts.retain((id, _) => draft.tree.is_present(id) and draft.tree.is_real(id))

  for group in copies.remaining_twins(draft.tree, contents) {
    add_twins(edit doubts, draft.tree, group)
  }

  Plan { links: draft.links, doubts: doubts.values().sorted_by(doubt => doubt.path[..]) }
}

// The entries that nothing else is known about make one case between them. One that's doubtful
// already gets a twin as a further clue.
fn add_twins(edit doubts: Map<Id, Doubt>, within: Tree, group: [Id]) {
  unexplained = group.filter(id => not doubts.has(id))
  for id in group {
    edit doubt = doubts.get(id) else continue
    twin = if id == group[0] { group[1] } else { group[0] }
    doubt.clues.push_unique(:same_bytes(within.path(twin)))
  }

  if unexplained.size < 2 { return }

  clues = unexplained[1..].map(id => Clue.same_bytes(within.path(id)))
  doubts[unexplained[0]] = Doubt {
    path: within.path(unexplained[0]),
    obstacle: :contents_only,
    clues,
  }
}
