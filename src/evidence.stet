// What it takes to justify a link in place of a duplicate. Only claims use this. It looks at names
// and at the older release, and is never shown the contents.
import ./findings { Link, Reason }
import ./names
import ./precedents { Precedent, Precedents }
import ./tree

// Whether the reason is true of an entry with this name, and a link with this text.
pub spec fn is_evidence(reason: Reason, name: Str, text: Str, precedent: Precedent?) -> Bool {
  match reason {
    :shorter_than(fuller) => text == fuller and names.is_short_for(name, fuller)
    :alias_for(version) =>
      text == version and names.is_alias_word(name) and names.is_versioned(version)
    :older_link(path, held) =>
      precedent is some(:link(older)) and path == older.path and held == older.text
    :same_name | :climbs => false  // These are only about path files.
    :asked(_, _) => false          // Only the decisions can show this.
  }
}

// Each link that replaces a duplicate has a true reason, and nothing real was found in its place
// in the older release, or else it cites a line of the decisions. `entry_names` has each entry's
// name, by its Id.
pub spec fn are_justified(links: [Link], entry_names: [Text], precedents: Precedents) -> Bool {
  every link in links {
    link.damage is :path_file(_)
      or link.reason is :asked(_, _)
      or is_justified(link, entry_names, precedents)
  }
}

spec fn is_justified(link: Link, entry_names: [Text], precedents: Precedents) -> Bool {
  any id, name in entry_names {
    tree.is_path_to(link.path, name)
      and is_evidence(link.reason, name, link.text, precedents.of_entry(id))
      and precedents.of_entry(id) is not some(:real(_, _))
  }
}
