// What the program concludes about a tree. Paths are relative to the tree's top.

// What suggests that an entry was a link. Every rebuilt link needs one, and matching contents are
// deliberately not among them.
pub type Reason =
  | shorter_than(name: Text)  // Its name is this one with less of the version.
  | alias_for(name: Text)  // It has a name such as `latest`, and this one has a version.
  | same_name  // It holds a path that ends in its own name.
  | climbs  // It holds a path that starts with .., and no line ending.
  | older_link(path: Text, text: Text)  // The older release has a link in its place.
  | asked(line: Int, text: Text)  // This line of the decisions asks for the link.

// What stands where the link belongs.
pub type Damage = copied_file | copied_folder | path_file(text: Text)

// `text` is what the link will hold.
pub data Link { path: Text, text: Text, damage: Damage, reason: Reason }

// Why an entry is left as it is.
pub type Obstacle =
  | contents_only
  | path_only
  | other_bytes
  | no_bytes
  | several_originals
  | was_real
  | fewer_permissions
  | other_rights
  | doubles_back
  | climbs_out_of_branch
  | through_doubtful
  | would_loop
  | may_loop(link: Text)  // It only would if this link, which leaves the tree, comes back in.
  | would_leave
  | would_dangle
  | opaque_target
  | would_disturb(link: Text)
  | named_inside(line: Int)  // This line of the decisions names something in the branch.

pub type Clue =
  | suggests(Reason)
  | same_bytes(path: Text)
  | differs(path: Text)
  | incomparable(path: Text)
  | more_candidates(count: Int)
  | holds(path: Text)
  | older_real(path: Text)

pub data Doubt { path: Text, obstacle: Obstacle, clues: List<Clue> }

// The links have to be made in this order.
pub data Plan { links: List<Link>, doubts: List<Doubt> }
