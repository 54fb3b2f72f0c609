// Puts a plan into words.
import printf
import ./findings { Clue, Damage, Doubt, Link, Obstacle, Plan, Reason }

fn describe_reason(reason: Reason) -> Text {
  match reason {
    :shorter_than(name) => "its name is {name} with less of the version"
    :alias_for(name) => "its name is a usual alias for a version such as {name}"
    :same_name => "the path ends in its own name"
    :climbs => "the path starts with .. and has no line ending"
    :older_link(path, text) => "the older release has the link {path} -> {text}"
    :asked(line, text) => "line {line} of the decisions asks for a link to {text}"
  }
}

fn describe_damage(damage: Damage) -> Text {
  match damage {
    :copied_file => "a copy with the same bytes"
    :copied_folder => "a duplicate branch with the same names and bytes"
    :path_file(_) => "a file that holds this path"
  }
}

fn describe_obstacle(obstacle: Obstacle) -> Text {
  match obstacle {
    :contents_only => "only the contents match"
    :path_only => "it holds a path, but may be ordinary text"
    :other_bytes => "no original with the same bytes was found"
    :no_bytes => "it's empty, so a match means nothing"
    :several_originals => "there's more than one possible original"
    :was_real => "the older release had no link here"
    :fewer_permissions => "the original's permissions allow less"
    :other_rights => "it would run with other rights"
    :doubles_back => "the path goes into a folder and out again, so it can be read in two ways"
    :climbs_out_of_branch => "the path climbs out of what was a linked folder, so it led elsewhere"
    :through_doubtful => "the path leads through another doubtful case"
    :would_loop => "a link would form a loop"
    :may_loop(link) => "a link may form a loop through {link}, which leaves the tree"
    :would_leave => "a link would leave the tree"
    :would_dangle => "a link would lead to nothing"
    :opaque_target => "a link would lead to something that isn't examined"
    :would_disturb(link) => "a link here would break or redirect the link {link}"
    :named_inside(line) => "line {line} of the decisions names something in it"
  }
}

fn describe_clue(clue: Clue) -> Text {
  match clue {
    :suggests(reason) => describe_reason(reason)
    :same_bytes(path) => "it has the same contents as {path}"
    :differs(path) => "its contents differ from those of {path}"
    :incomparable(path) => "it or {path} has a broken link, a loop or something unexamined in it"
    :more_candidates(count) => "and {count.with_noun("more candidate", "more candidates")}"
    :holds(path) => "it holds the path {path}"
    :older_real(path) => "in the older release, {path} isn't a link"
  }
}

fn link_lines(link: Link, verb: Str) -> List<Text> {
  [
    "{verb} {link.path} -> {link.text}",
    "  {describe_damage(link.damage)}, and {describe_reason(link.reason)}",
  ]
}

fn doubt_lines(doubt: Doubt) -> List<Text> {
  var lines: List<Text> = ["doubtful {doubt.path}: {describe_obstacle(doubt.obstacle)}"]
  for clue in doubt.clues { lines.push("  {describe_clue(clue)}") }
  lines
}

// Someone else chose these names, and one mustn't pass for a line of the report.
fn as_text(lines: [Text]) -> Text {
  lines.map(line => printf.replace_control_chars(line) + "\n").join("")
}

pub fn render_doubt(doubt: Doubt) -> Text { as_text(doubt_lines(doubt)) }

pub fn render(plan: Plan, is_dry_run: Bool) -> Text {
  var lines = List<Text>()
  for link in plan.links.sorted_by(link => link.path[..]) {
    lines.append(link_lines(link, if is_dry_run { "would link" } else { "linked" }))
  }

  for doubt in plan.doubts { lines.append(doubt_lines(doubt)) }

  links = plan.links.size.with_noun("link", "links")
  doubts = plan.doubts.size.with_noun("doubtful case", "doubtful cases")
  lines.push("{links} {if is_dry_run { "to rebuild" } else { "rebuilt" }}, {doubts}")
  as_text(lines)
}
