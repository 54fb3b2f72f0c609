// Makes a plan's links on the disk, all of them or none.
//
// Each link is made in a work folder and then swapped with the entry that it replaces, so that the
// entry is set aside and not yet lost. A journal there lists the swaps. Renaming the journal
// commits the repair, and only then is what was set aside removed. Until then, `settle` can undo it
// all.
//
// A program that was working inside a branch can still write there, and a later run can't know who
// wrote a journal. So a file is only removed just after it's been seen to be a spare.
import file_details
import file_trees
import io
import json { Json }
import system
import unix { FileInfo }
import ./confirm
import ./findings { Link }
import ./path_files
import ./places { Moves, Site, child_path, folder_of, name_of, work_folder }
import ./survey

const journal = "{work_folder}/journal"
const committed_journal = "{work_folder}/committed"

data Swap { path: Text, text: Text }
data Journal { swaps: List<Swap> }
Journal is Json { is_saved = true }

// Someone has put something at `path` since its entry was set aside at `slot`, so both are kept.
pub data Conflict { path: Text, slot: Text }

// What's in the work folder that no repair put there, or that the tree has no copy of.
pub data Stray { paths: List<Text> } where not paths.is_empty()

// The text of each link in the work folder, by its path, from before its branch was checked. Once
// part of a branch is gone its links can't be followed, so this is what shows that one has changed.
pub type HeldLinks { texts: Map<Text, List<u8>> }

pub type Settled = nothing | undone | finished

// A slot repeats its entry's path, so that a link's text can't climb out of the tree from there.
fn slot_for(number: Int, path: Str) -> Text { "{work_folder}/{number}/{path}" }

// Where the link will lead, from the tree's top.
fn route_of(link: Link) -> Text { "./{folder_of(link.path)}/{link.text}" }

fn swaps_for(links: [Link]) -> List<Swap> {
  links.map(link => Swap { path: link.path, text: link.text })
}

// Call `finish` next if it succeeds, and `settle` if it fails.
pub fn make_links(site: Site, links: [Link]) -> HeldLinks {
  claim never uses files except [files.read, sync_originals, prepare, set_aside, commit]
  claim if succeeds { commit returned _ }
  claim before set_aside(_, _, _) { sync_originals returned _ }
  claim before set_aside(_, replaced, _) {
    last confirm.is_replaceable(_, checked, moves, route) returned true
      and checked == replaced
      and moves.slots.is_empty()
      and route == route_of(replaced)
  }

  claim before commit(_) {
    last confirm_all(_, confirmed) returned _ and confirmed == links
  }

  sync_originals(site.top)
  prepare(site.top, links)
  for number, link in links {
    if not confirm.is_replaceable(site, link, Moves {}, route_of(link)) {
      fail site.top.error(link.path, :changed)
    }

    set_aside(site.top, link, slot_for(number, link.path))
  }

  held_links = HeldLinks.of(site.top)

  // Nobody can open what's set aside by its old name now, so this also catches an edit that came
  // between a check and its swap.
  confirm_all(site, links)
  commit(site.top)
  held_links
}

fn HeldLinks.of(top: io.Folder) -> HeldLinks {
  var texts = Map<Text, List<u8>>()
  for entry in top.walk(work_folder, enter: _ => true) {
    path = "{work_folder}/{entry.name}"
    if entry.stat.kind is :link { texts[path] = file_details.link_target_in(top, path) }
  }

  HeldLinks { texts }
}

// An original may have been written just before this run. Until it's on the disk, with all that's
// on the way to it, its copy is the only one that a power cut would leave. `sync_tree` won't do,
// since it goes into .git and other disks, and fails if it can't.
fn sync_originals(top: io.Folder) {
  claim never uses files except [files.read, io.Folder.sync_all]
  claim if succeeds {
    any survey.layout(_) returned found {
      any io.Folder.sync_all(_, synced) returned _ {
        every id in 0..found.entries.size {
          if found.is_real(id) { synced.has(found.path(id)) }
        }
      }
    }
  }

  found = survey.layout(top)
  var paths = List<Text>()
  for id in 0..found.entries.size {
    invariant every earlier in 0..id {
      if found.is_real(earlier) { paths.has(found.path(earlier)) }
    }

    if found.is_real(id) { paths.push(found.path(id)) }
  }

  top.sync_all(paths)
}

fn prepare(top: io.Folder, links: [Link]) {
  top.make_folders(work_folder, mode: 0o700)
  top.save(journal, json.encode(Journal { swaps: swaps_for(links) }))
  for number, link in links {
    slot = slot_for(number, link.path)
    top.make_folders(folder_of(slot), durable: false)
    file_details.make_symlink_below(top, slot, link.text)
  }

  top.sync_tree(work_folder)
}

fn set_aside(top: io.Folder, link: Link, slot: Str) {
  if top.swap(link.path, slot) { return }

  // A disk such as NFS can't swap, so there the name is missing for a moment.
  top.remove(slot)
  top.rename(link.path, slot)
  file_details.make_symlink_below(top, link.path, link.text)
  top.sync(folder_of(link.path))
}

fn confirm_all(site: Site, links: [Link]) {
  claim if succeeds {
    every number, link in links {
      any confirm.is_replaceable(_, checked, moves, route) returned true {
        checked == link
          and moves.slots.get(link.path) == slot_for(number, link.path)
          and route == link.path
      }
    }
  }

  // Working backward shows each entry in the tree as it was just before its swap.
  var moves = Moves {}
  for number, link in reverse links {
    moves.slots[link.path] = slot_for(number, link.path)
    if not confirm.is_replaceable(site, link, moves, link.path) {
      fail site.top.error(link.path, :changed)
    }
  }
}

fn commit(top: io.Folder) { top.rename(journal, committed_journal) }

// Removes what `make_links` has just confirmed and committed.
pub fn finish(site: Site, links: [Link], held_links: HeldLinks) {
  clear(site, swaps_for(links), committed_journal, held_links)
}

pub fn is_unsettled(top: io.Folder) -> Bool { top.exists(work_folder) }

// Finishes a repair that was committed, or undoes one that wasn't, and removes the work folder.
pub fn settle(site: Site) -> Settled {
  // It only starts on a slot if it has just found all of it to be spare, whatever the journal says.
  claim before discard(_, _, slot, _) {
    last is_spare(_, _, checked) returned true and checked == slot
  }

  claim before discard(_, _, _, _) { sync_originals returned _ or undo returned _ }

  if not is_unsettled(site.top) {
    // The last run may have removed the work folder, and ended before it could sync.
    site.top.sync()
    return :nothing
  }

  if site.top.exists(committed_journal) {
    swaps = read_swaps(site.top, committed_journal)
    remove_old_name(site.top, swaps)
    sync_originals(site.top)
    clear(site, swaps, committed_journal, held_links: none)
    return :finished
  }

  if site.top.exists(journal) {
    swaps = read_swaps(site.top, journal)
    undo(site.top, swaps)
    clear(site, swaps, journal, held_links: none)
    return :undone
  }

  leave(site.top, journal)  // A run ended as it began or as it left.
  :nothing
}

fn read_swaps(top: io.Folder, path: Str) -> List<Swap> {
  json.decode_saved<Journal>(top.read(path)).swaps
}

// A power cut during a commit can leave the journal under both of its names.
fn remove_old_name(top: io.Folder, committed: [Swap]) {
  if not top.exists(journal) { return }
  if read_swaps(top, journal) != committed { fail Stray { paths: [committed_journal] } }
  top.sync_tree(work_folder)
  top.remove(journal)
}

fn undo(top: io.Folder, swaps: [Swap]) {
  for number, swap in reverse swaps {
    slot = slot_for(number, swap.path)
    if is_set_aside(top, swap, slot) { put_back(top, swap, slot) }

    // A file that was saved over the link just before it was swapped back would be here now.
    if is_set_aside(top, swap, slot) { fail Conflict { path: swap.path, slot } }

    // An earlier run may have put it back, and ended before it could sync. A folder that someone
    // has removed or replaced since has nothing of ours in it.
    top.sync(folder_of(swap.path)) catch io.Error { reason: :missing | :not_folder | :link, .. } {}
  }
}

fn is_set_aside(top: io.Folder, swap: Swap, slot: Str) -> Bool {
  if not holds_entry(top, slot, swap) { return false }

  // A power cut during a rename can leave an entry under both of its names.
  held = file_details.metadata_in(top, slot) else return false
  in_place = file_details.metadata_in(top, swap.path) else return true
  not held.is_same_file(in_place)
}

// Whether there's anything at the path but the swap's own link.
fn holds_entry(top: io.Folder, path: Str, swap: Swap) -> Bool {
  details = file_details.metadata_in(top, path) else return false
  details.kind != :link
    or file_details.link_target_in(top, path) != system.raw_name_bytes(swap.text)
}

fn put_back(top: io.Folder, swap: Swap, slot: Str) {
  if holds_entry(top, swap.path, swap) { fail Conflict { path: swap.path, slot } }
  if top.exists(swap.path) and top.swap(slot, swap.path) { return }

  top.remove(swap.path)
  top.rename(slot, swap.path)
}

// Empties the slots, and then removes the work folder. A recovery has no `held_links`.
fn clear(site: Site, swaps: [Swap], journal_path: Str, held_links: HeldLinks?) {
  claim never uses files except [
    files.read,
    io.Folder.sync_tree,
    io.Folder.remove_folder_if_empty,
    discard,
    leave,
  ]

  // A run that was killed may not have synced the rename that makes this removal safe.
  is_recovery = held_links is none
  if is_recovery { site.top.sync_tree(work_folder) }

  var kept = List<Text>()
  for number, swap in swaps {
    slot = slot_for(number, swap.path)
    if is_recovery and not is_spare(site, swap, slot) { fail Stray { paths: kept + [slot] } }
    discard(site, swap, slot, held_links)
    remove_empty_folders_above(site.top, slot)

    // From inside a branch, .. now leads to the folders above its slot. A recovery can't tell who
    // wrote there, and lets `leave` name them.
    kept.append(left_in(site.top, if is_recovery { slot } else { "{work_folder}/{number}" }))
  }

  if not kept.is_empty() { fail Stray { paths: kept } }
  leave(site.top, journal_path)
}

// Removes the spares in a slot, and leaves the rest.
fn discard(site: Site, swap: Swap, slot: Str, held_links: HeldLinks?) {
  // Nothing but an empty folder is removed unless the latest look was at it, and found a spare.
  claim never uses files except [
    files.read,
    io.Folder.remove,
    io.Folder.remove_folder_if_empty,
    file_details.set_metadata,
  ]

  claim before io.Folder.remove(_, path, _) {
    (last is_spare(_, _, checked) returned true and checked == path)
      or (last is_still_spare(_, entry, _, _, _) returned true and entry == path)
  }

  if site.kind_at(slot) == :folder {
    discard_branch(site, swap, slot, held_links)
  } else if is_spare(site, swap, slot) {
    site.top.remove(slot, durable: false)
  }
}

fn discard_branch(site: Site, swap: Swap, slot: Str, held_links: HeldLinks?) {
  original = unless_astray(() => site.reach(swap.path)) else return
  var pending: List<(Text, Text)> = [(slot, original)], entered = List<Text>()
  while pending.pop() is some((folder, twin)) {
    if site.top.remove_folder_if_empty(folder, durable: false) { continue }
    if mount_of(site.top.subfolder(folder)) != mount_of(site.top) {
      fail site.top.error(folder, :busy)
    }

    make_writable(site.top, folder)
    entered.push(folder)
    for entry in site.top.list(folder) {
      path = child_path(folder, entry.name)
      if entry.stat.kind is :folder {
        below = unless_astray(() => site.reach_child(twin, entry.name)) else continue
        pending.push((path, below))
      } else if is_still_spare(site, path, entry.stat, twin, held_links) {
        site.top.remove(path, durable: false)
      }
    }
  }

  for folder in reverse entered { _ = site.top.remove_folder_if_empty(folder, durable: false) }
}

// What's mounted in a branch isn't the branch's to remove. Only Linux 5.8 and later tell two mounts
// of one disk apart.
fn mount_of(folder: io.Folder) -> (Int, Int?) {
  mount: Int? = match FileInfo.id_of(folder.handle) {
    :ok(identity) => identity.mount
    :unsupported => none
    :failed(reason) => fail folder.error("", reason)
  }

  (file_details.metadata_of(folder).device, mount)
}

// A duplicate branch may have read-only folders in it.
fn make_writable(top: io.Folder, folder: Str) {
  details = file_details.metadata_in(top, folder) else return
  if (details.mode & 0o700) != 0o700 { file_details.set_metadata(top, folder, mode: 0o700) }
}

// The last look at an entry of a branch, which was `listed` with the rest of its folder.
fn is_still_spare(
  site: Site,
  path: Str,
  listed: system.Stat,
  twin_folder: Str,
  held_links: HeldLinks?,
) -> Bool {
  // Unless it's a link, a yes means that it has all the bytes of what its name leads to in the
  // twin.
  claim if succeeds and result and listed.kind is not :link {
    any Site.reach_child(_, folder, name) returned twin {
      folder == twin_folder and name == name_of(path) and confirm.had_same_bytes(path, twin)
    }
  }

  unless_astray(() => {
    twin = site.reach_child(twin_folder, name_of(path))
    if listed.kind is not :link { return confirm.is_unchanged_copy(site, path, listed, twin) }
    if not site.top.exists(twin) { return false }

    text = file_details.link_target_in(site.top, path)  // This fails if it's no longer a link.
    held_links is none or held_links?.texts.get(path) == text
  }) == true
}

// Returns none if a path doesn't lead where it should, or what's there changes during the look.
fn unless_astray<T>(look: fn() -> T fails io.Error) -> T? {
  some(look()) catch io.Error {
    reason: :missing | :not_folder | :invalid | :denied | :link | :changed,
    ..,
  } {
    none
  }
}

// Returns the files that are still below a path, or else the path if anything is there.
fn left_in(top: io.Folder, path: Str) -> List<Text> {
  details = top.stat(path) else return []
  if details.kind is not :folder { return [path] }

  files = top.walk(path, enter: _ => true).filter(entry => entry.stat.kind is not :folder)
  if files.is_empty() { [path] } else { files.map(entry => "{path}/{entry.name}") }
}

// Whether the slot has nothing in it that the tree doesn't.
fn is_spare(site: Site, swap: Swap, slot: Str) -> Bool {
  if not holds_entry(site.top, slot, swap) { return true }

  unless_astray(
    () => is_rebuilt_path_file(site, swap, slot) or confirm.is_duplicated(site, slot, swap.path)
  ) == true
}

fn is_rebuilt_path_file(site: Site, swap: Swap, slot: Str) -> Bool {
  details = file_details.metadata_in(site.top, slot) else return false
  details.kind == :file
    and details.size <= path_files.max_size
    and path_files.holds_path(site.top.read(slot), swap.text)
    and site.top.exists(site.reach(swap.path))
}

fn remove_empty_folders_above(top: io.Folder, slot: Str) {
  var folder = folder_of(slot)
  while folder != work_folder {
    _ = top.remove_folder_if_empty(folder, durable: false)
    folder = folder_of(folder)
  }
}

// Removes the work folder if only the journal is left. That goes last, since it says what the rest
// was.
fn leave(top: io.Folder, journal_path: Str) {
  for name in top.list_names(work_folder) {
    path = "{work_folder}/{name}"
    if path == journal_path { continue }
    if not file_trees.is_unfinished(name) { fail Stray { paths: [path] } }
    top.remove(path)
  }

  top.sync(work_folder)
  top.remove(journal_path)
  top.remove(work_folder)
}
