// The tree as it will be once the links so far are rebuilt. Other modules only propose links, and
// this one decides whether each is safe. It judges a link in the tree that the earlier ones leave,
// so making them in order is safe at every point.
import ./contents { Contents }
import ./decisions { Decisions }
import ./findings { Damage, Link, Obstacle, Reason }
import ./names
import ./permissions
import ./tree { End, File, Id, Route, Tree, is_path_to, root }

pub type Draft {
  pub readonly tree: Tree,
  pub readonly links: List<Link>,
  pub readonly decisions: Decisions,
  // For each entry, the links that pass it as they're followed, or that once did.
  users: Map<Id, Set<Id>>,
}
  claim every link in @links {
    @decisions.are_obeyed_by(link) and @decisions.are_cited_truly_by(link)
  }

// A link that passes an entry, and where it ends before that entry is replaced.
data User { id: Id, end: End }

pub fn Draft.new(take scanned: Tree, take decisions: Decisions = Decisions.new()) -> Draft {
  var draft = Draft { tree: scanned, links: [], decisions, users: Map() }
  for id in 0..draft.tree.entries.size {
    if draft.tree.entries[id].kind is :link(_) { draft.note_route(id) }
  }

  draft
}

// Whether a line of the decisions names the entry.
pub fn Draft.is_decided(self, id: Id) -> Bool { @decisions.about(@tree, id) is not none }

fn Draft.note_route(edit self, link: Id) {
  route = @tree.follow(link)
  for passed in route.passed + passed_on_the_way_back(@tree, route) {
    @users.get_or_insert(passed, Set()).add(link)
  }
}

// Where /build/tree/a/../y ends depends on whether `a` is a link, be it a folder or a path file
// now. Only a file at the very end of the way makes no difference.
fn passed_on_the_way_back(within: Tree, route: Route) -> List<Id> {
  if not names.doubles_back(route.beyond) { return [] }
  within.ways_back(route)
    .flat_map(way => way.passed.filter(id => within.is_folder(id) or way.end != :found(id)))
}

fn Draft.users_of(self, id: Id) -> List<User> {
  links = @users.get(id) else return []
  links.keys()
    .filter(link => @tree.is_present(link))
    .map(link => User { id: link, end: @tree.follow(link).end })
}

fn Draft.record(edit self, id: Id, take link: Link, users: [User]) {
  require @decisions.allow(link)

  @links.push(link)
  @note_route(id)
  for user in users { @note_route(user.id) }
}

// The one link that has joined the plan is the one that's now in the tree at `id`.
spec fn Draft.has_added(self, earlier: [Link], id: Id, text: Str, reason: Reason) -> Bool {
  @links.last() is some(link)
    and @links == earlier + [link]
    and link.text == text
    and link.reason == reason
    and @tree.entries.get(id) is some(entry)
    and entry.kind is :link(held)
    and held == text
    and link.path == @tree.path(id)
    and (id == root or is_path_to(link.path, entry.name))
}

// Replaces a duplicate with a link to its original, or else says why not and changes nothing.
pub fn Draft.link_copy(
  edit self,
  id: Id,
  text: Str,
  contents: Contents,
  reason: Reason,
) -> Obstacle? {
  claim if result is not none { @links == old @links }
  claim if result is none { @has_added(old @links, id, text, reason) }
  claim @tree.names() == (old @tree).names()
  claim if result is none {
    @tree.target_inside(id) is some(reached)
      and contents.are_matched(id, reached)
      and @tree.is_free_of_loops(id)
  }

  claim if result is none {
    before = old @tree
    before.end_inside(before.parent(id), text) is some(reached)
      and reached < before.entries.size
      and permissions.keeps_own_rights(before.entries[id], before.entries[reached])
  }

  route = @tree.resolve(@tree.parent(id), text)
  :found(original) = route.end else return obstacle_at(route.end)
  if not contents.are_same(id, original) { return :other_bytes }
  if permissions.obstacle_to_link(@tree, route, id) is some(obstacle) { return obstacle }

  damage: Damage = if @tree.is_folder(id) { :copied_folder } else { :copied_file }
  users = @users_of(id)
  was = @tree.replace_kind(id, :link(text))
  path = @tree.path(id)

  // The decisions come last, so that they're only blamed if nothing else is in the way.
  refusal = obstacle_to_copy(@tree, id, contents, users)
    else @decisions.line_inside(path).map(line => Obstacle.named_inside(line))
  if refusal is some(obstacle) {
    _ = @tree.replace_kind(id, was)
    return obstacle
  }

  @record(id, Link { path, text, damage, reason }, users)
  none
}

// Replaces a path file with a link that reaches `target`, or else says why not and changes nothing.
pub fn Draft.link_path_file(edit self, id: Id, text: Str, target: Id, reason: Reason) -> Obstacle? {
  claim if result is not none { @links == old @links }
  claim if result is none { @has_added(old @links, id, text, reason) }
  claim @tree.names() == (old @tree).names()
  claim if result is none { @links.last()?.damage is some(:path_file(_)) }
  claim if result is none {
    @tree.target_inside(id) == target and @tree.is_free_of_loops(id)
  }

  :file(File { text: some(held), .. }) = @tree.entries[id].kind else panic("a path file has text")
  damage = Damage.path_file(held)
  users = @users_of(id)
  was = @tree.replace_kind(id, :link(text))
  if obstacle_to_path_file(@tree, id, target, users) is some(obstacle) {
    _ = @tree.replace_kind(id, was)
    return obstacle
  }

  @record(id, Link { path: @tree.path(id), text, damage, reason }, users)
  none
}

// Says what's wrong with a link that ends here, if anything.
pub table obstacle_at(end: End) -> Obstacle? {
  :found(_) => none
  :missing  => :would_dangle
  :outside  => :would_leave
  :looped   => :would_loop
  :opaque   => :opaque_target
}

// `linked` already has the link at `id`.
fn obstacle_to_copy(linked: Tree, id: Id, contents: Contents, users: [User]) -> Obstacle? {
  end = linked.follow(id).end
  :found(reached) = end else return obstacle_at(end)
  if not contents.are_same(id, reached) { return :other_bytes }
  if loop_from(linked, id, []) is some(obstacle) { return obstacle }

  for user in users {
    if not linked.is_present(user.id) { continue }
    is_undisturbed = match (user.end, linked.follow(user.id).end) {
      (:found(before), :found(after)) => before == after or contents.are_same(before, after)
      (:missing, :missing) | (:looped, :looped) => true
      else => false  // Where a link ends outside the tree, there's no telling what it reaches.
    }

    if not is_undisturbed { return :would_disturb(linked.path(user.id)) }
  }

  // Rights can only be compared now that every link is known to lead to the same contents.
  deprived =
    try users.first_where(user => linked.is_present(user.id) and not keeps_rights(linked, user))
  :would_disturb(linked.path(deprived.id))
}

// A link that climbs out of a replaced branch may come to lead to a twin of what it led to.
fn keeps_rights(linked: Tree, user: User) -> Bool {
  :found(before) = user.end else return true

  // If that was in the branch, this is its counterpart, whose rights have been compared already.
  :found(successor) = linked.resolve(root, linked.path(before)).end else return false
  route = linked.follow(user.id)
  route.end == :found(successor) or permissions.obstacle_to_link(linked, route, successor) is none
}

fn obstacle_to_path_file(linked: Tree, id: Id, target: Id, users: [User]) -> Obstacle? {
  if linked.follow(id).end != :found(target) { return :through_doubtful }
  if loop_from(linked, id, users) is some(obstacle) { return obstacle }

  for user in users {
    if user.end is :found(_) {
      if linked.follow(user.id).end is not :found(_) { return :would_disturb(linked.path(user.id)) }
    } else if loop_from(linked, user.id, users) is some(obstacle) {
      return obstacle  // A link that was broken would come back to life, and close a cycle.
    }
  }

  none
}

// Returns the loop that a walk from `start` runs into, if any. One that goes through a link that
// leaves the tree is a guess, unless `start` or one of the users that come back to life also has a
// loop inside it.
fn loop_from(linked: Tree, start: Id, users: [User]) -> Obstacle? {
  claim if result is none { linked.is_free_of_loops(start) }

  walk = linked.walk(start)
  if not walk.has_cycle { return none }

  way_out = walk.cycle.first_where(id => linked.follow(id).end == :outside) else return :would_loop
  revived = users.filter(user => user.end is not :found(_)).map(user => user.id)
  is_certain = (revived + [start]).any(id => linked.walk(id, with_guesses: false).has_cycle)
  if is_certain { :would_loop } else { :may_loop(linked.path(way_out)) }
}
