// The files and folders of a volume, linked in both directions.
//
// A folder's entry leads to a file, and the file's link leads back to that entry. Each holds the
// other's position, so a name is stored once, and is added or removed in constant time.
part tree_image, tree_rules, tree_lemmas

import bytes { Bytes }
import ./identities { FileId, Identities, IdentitiesImage }

pub type Kind = file | folder

// Why a call was refused. A refused call has changed nothing.
pub table Refusal | message: Str {
  invalid_path    | "a path must start with / and can't have a NUL, or . or .. as a name"
  not_found       | "no such file or folder"
  already_exists  | "that name is taken"
  not_a_folder    | "not a folder"
  is_a_folder     | "that's a folder"
  not_empty       | "the folder isn't empty"
  into_itself     | "a folder can't be moved into itself"
  is_the_root     | "the root can't be moved or removed"
  volume_full     | "the volume has no record numbers left"
}

Refusal is Shown {
  fn text(self) -> Text { @message }
}

// A name in a folder, which may be vacant. The root's place is the empty name in the root itself.
pub data Place { folder: FileId, name: Str }

// A fixed order, for work that mustn't depend on which of two places its caller named first.
pub fn Place.precedes(self, other: Place) -> Bool {
  (@name, @folder.record) < (other.name, other.folder.record)
}

// `link` is the index of the file's link that leads back to this entry.
type Entry { file: FileId, link: u32 }

// `entry` is a position in the folder's Map.
type Link { folder: FileId, entry: u32 }

// Most files have one name, so the first link is inline and costs no allocation.
type Links { first: Link? = none, others: List<Link> = [] }
  claim if @first is none { @others.is_empty() }

type Body = file(List<u8>) | folder(Box<Map<Text, Entry>>)
type Node { links: Links = Links {}, body: Body }

// `nodes` and `ranks` are indexed by record number. The ranks show that folders have no cycle.
pub type Tree { identities: Identities, nodes: List<Node>, ranks: ProofOnly<List<Rank>> }
  // No change brings back the identity of a file that's gone, or forgets that one was issued.
  claim every method {
    every id: FileId {
      (not (old self).was_issued(id) or @was_issued(id))
        and (not (old self).has_ended(id) or @has_ended(id))
    }
  }
  // A file keeps its origin for life.
  claim every method {
    every id: FileId {
      not ((old self).has(id) and @has(id)) or @origin(id) == (old self).origin(id)
    }
  }
  claim @is_linked()
  claim @is_ranked()
  claim @has_valid_names()
  // A file has no name only partway through a change.
  claim every pub method {
    if (old self).names_every_file() { @names_every_file() }
  }

// The first identity that a volume issues.
pub const root = FileId { record: 0, reuse: 0 }

pub fn Tree.new(origin: u64) -> Tree {
  claim result.names_every_file()

  var identities = Identities.new()
  _ = identities.issue(origin) else panic("a new volume has room for its root")
  Tree {
    identities,
    nodes: [Node { body: :folder(Box.of(Map())) }],
    ranks: proof_only([Rank { value: 0 }]),
  }
}

pub fn Tree.has(self, file: FileId) -> Bool { @identities.is_live(file) }

pub fn Tree.origin(self, file: FileId) -> u64? { @identities.origin(file) }

pub spec fn Tree.was_issued(self, file: FileId) -> Bool { @identities.was_issued(file) }

pub spec fn Tree.has_ended(self, file: FileId) -> Bool { @identities.has_ended(file) }

pub fn Tree.kind(self, file: FileId) -> Kind? {
  if not @has(file) { return none }
  match @nodes[file.record].body {
    :file(_) => :file
    :folder(_) => :folder
  }
}

// Walks to the folder that holds the path's last name. That name doesn't have to exist.
pub fn Tree.locate(self, path: Str) -> Place fails Refusal {
  from path
  claim if succeeds {
    @is_place(result) and @file_in(result) == @file_at(path.bytes)
  } else {
    @file_at(path.bytes) is none
  }

  if not is_valid_path(path) { fail :invalid_path }
  var folder = root, last = path[..0]
  spec names = path.bytes.parts('/')
  for at, name in path.split('/') {
    invariant @is_place(Place { folder, name: last })
    invariant @walk(names[..at]) == @file_in(Place { folder, name: last })

    prove names[..at + 1] == names[..at] + [name.bytes]
    proof lost_walks_stay_lost(self, names, at + 1)
    if name.is_empty() { continue }
    if not last.is_empty() {
      folder = @entries(folder).get(last)?.file else fail :not_found
      if @nodes[folder.record].body is :file(_) { fail :not_a_folder }
    }

    last = name
  }

  Place { folder, name: last }
}

// With . or .. as a name, one place would have two spellings, or a path would mean something else
// here than on a real disk.
fn is_valid_path(path: Str) -> Bool {
  claim result == is_path(path.bytes)

  path.starts_with("/")
    and not path.has('\0')
    and path.split('/').all(name => name != "." and name != "..")
}

// Returns none if the place is vacant, or if its folder is gone.
pub fn Tree.occupant(self, place: Place) -> FileId? {
  claim result == @file_in(place)

  if place.folder == root and place.name.is_empty() { return root }
  if @kind(place.folder) != :folder { return none }
  @entries(place.folder).get(place.name)?.file
}

pub fn Tree.lookup(self, path: Str) -> FileId? {
  claim result == @file_at(path.bytes)

  // Each refusal of `locate` means that nothing has this path.
  @occupant(@locate(path) catch _ { return none })
}

// Returns each of the file's paths, sorted. It reads only the file and the folders above it.
pub fn Tree.paths(self, file: FileId) -> List<Text> {
  proved require @names_every_file()
  claim @are_paths_of(file, result) and result.is_sorted()

  var paths = @unsorted_paths(file)
  proof links_give_all_paths(self, file, paths)
  paths.sort()
  paths
}

inline fn Tree.unsorted_paths(self, file: FileId) -> List<Text> {
  claim @are_link_paths(file, result)

  if not @has(file) { return [] }
  if file == root { return ["/"] }
  links = @nodes[file.record].links
  List.filled_by(links.size(), index => @path_of(@place_of(links.at(index))))
}

// Returns one path of a file that exists: the preferred place's, if that's among its names.
pub fn Tree.path_near(self, file: FileId, preferred: Place) -> Text {
  proved require @has(file)
  claim if @names_every_file() { @file_at(result.bytes) == file }

  links = @nodes[file.record].links
  if links.size() > 1 and @occupant(preferred) == file { return @path_of(preferred) }
  proof slash_is_the_root(self)
  if @first_place(file) is some(place) { @path_of(place) } else { "/" }
}

// Spells out a place whose folder exists.
pub fn Tree.path_of(self, place: Place) -> Text {
  proved require @is_folder(place.folder)
  claim result.bytes == @spelling(place)
  claim if @names_every_file() and @file_in(place) is some(file) {
    @file_at(result.bytes) == file
  } by {
    spelling_leads_back(self, place)
  }

  // The names are met last to first, so one walk measures the path and another fills it in.
  spec whole = @spelling(place)
  var size = 1 + place.name.size, step = place
  while @place_above(step) is some(above) {
    invariant @is_folder(step.folder) and @prefix(step.folder).size + size == whole.size
    decreases @rank(step.folder)

    size += 1 + above.name.size
    step = above
  }

  var path = List.filled(size, u8('/')), end = size
  step = place
  loop {
    invariant whole[..end] == @spelling(step)
    decreases end
    invariant every at in 0..size {
      path[at] == if at < end { '/' } else { whole[at] }
    }

    path[end - step.name.size..end].copy_from(step.name.bytes)
    end -= 1 + step.name.size
    step = @place_above(step) else break
  }

  path.into_text() else panic("names are text")
}

// The place of the folder that this place is in, or none if that's the root.
pub fn Tree.place_above(self, place: Place) -> Place? {
  from self
  claim if @is_folder(place.folder) {
    if result is some(above) {
      @parent(place.folder) == above.folder
        and @is_folder(above.folder)
        and @prefix(place.folder) == @spelling(above)
    } else {
      @parent(place.folder) is none and @prefix(place.folder).size == 0
    }
  }

  @first_place(place.folder)
}

// Returns none for the root, and for a file that has just lost its last name.
pub fn Tree.first_place(self, file: FileId) -> Place? {
  @place_of(try @nodes[file.record].links.first)
}

fn Tree.place_of(self, link: Link) -> Place {
  from self

  Place { folder: link.folder, name: @entries(link.folder).key_at(link.entry) }
}

// Returns the names in a folder, sorted.
pub fn Tree.list(self, folder: FileId) -> List<Text> fails Refusal {
  if (@kind(folder) else fail :not_found) != :folder { fail :not_a_folder }
  var names = @entries(folder).keys()
  names.sort()
  names
}

pub fn Tree.read(self, file: FileId) -> [u8] fails Refusal {
  if not @has(file) { fail :not_found }
  :file(contents) = @nodes[file.record].body else fail :is_a_folder
  contents
}

pub fn Tree.write(edit self, file: FileId, take contents: List<u8>) fails Refusal {
  if (@kind(file) else fail :not_found) != :file { fail :is_a_folder }
  @nodes[file.record].body = :file(contents)
}

pub fn Tree.create_file(edit self, place: Place, take contents: List<u8>, origin: u64) -> FileId
    fails Refusal {
  proved require @is_place(place)

  @create(place, :file(contents), origin)
}

pub fn Tree.create_folder(edit self, place: Place, origin: u64) -> FileId fails Refusal {
  proved require @is_place(place)

  @create(place, :folder(Box.of(Map())), origin)
}

fn Tree.create(edit self, place: Place, take body: Body, origin: u64) -> FileId fails Refusal {
  proved require @is_place(place)
  proved require body.entry_list().size == 0
  claim if (old self).names_every_file() { @names_every_file() }

  if @occupant(place) is not none { fail :already_exists }
  file = @add_node(body, origin, place.folder) else fail :volume_full
  @attach(file, place)
  file
}

// Gives a file one more name. A folder has only one, so that no folder can be inside itself.
pub fn Tree.link(edit self, existing: Place, place: Place) -> FileId fails Refusal {
  proved require @is_place(place)

  file = @occupant(existing) else fail :not_found
  if @kind(file) == :folder { fail :is_a_folder }
  if @occupant(place) is not none { fail :already_exists }
  @attach(file, place)
  file
}

// Moves a name, and replaces what's at the target, as POSIX's rename does. Returns the file that
// moved, or none if both places already led to it.
pub fn Tree.rename(edit self, source: Place, target: Place) -> FileId? fails Refusal {
  proved require @is_place(source), @is_place(target)
  claim @spares_all_but((old self).file_in(target), old self)
  claim if (old self).file_in(source) is some(moved) { @has(moved) }

  file = @movable_occupant(source)
  replaced = @occupant(target)
  if replaced == file { return none }
  if replaced == root { fail :is_the_root }
  if @encloses(file, target) { fail :into_itself }
  if replaced is some(other) {
    @check_same_kind(file, other)
    if @has_entries(other) { fail :not_empty }
  }

  proof ranks_stay_ordered(self, file, file, @rank(target.folder))
  @ranks = proof_only(@ranks_raised(file, file, @rank(target.folder)))
  if replaced is not none { @unlink(target) }
  @attach(@detach(source), target)
  file
}

// Makes two files, or two folders, trade names. Returns the files that are now at the two places,
// or none if both already led to the same file.
pub fn Tree.exchange(edit self, one: Place, other: Place) -> (FileId, FileId)? fails Refusal {
  proved require @is_place(one), @is_place(other)
  claim @spares_all_but(none, old self)

  one_file = @movable_occupant(one)
  other_file = @movable_occupant(other)
  if one_file == other_file { return none }
  if @encloses(one_file, other) or @encloses(other_file, one) { fail :into_itself }
  @check_same_kind(one_file, other_file)

  spec floor = max(@rank(one.folder), @rank(other.folder))
  proof ranks_stay_ordered(self, one_file, other_file, floor)
  @ranks = proof_only(@ranks_raised(one_file, other_file, floor))

  // The order of a folder's entries shows in later answers.
  (first, second) = if other.precedes(one) { (other, one) } else { (one, other) }
  moved = @detach(first)
  @attach(@detach(second), first)
  @attach(moved, second)
  (other_file, one_file)
}

// Whether the place is inside this folder, at any depth.
fn Tree.encloses(self, folder: FileId, place: Place) -> Bool {
  proved require @is_folder(place.folder), @has(folder)
  claim result == @is_within(place.folder, folder)

  proof only_full_folders_enclose(self, place.folder, folder)
  if not @has_entries(folder) { return place.folder == folder }
  var step = place
  while step.folder != folder {
    invariant @is_within(step.folder, folder) == @is_within(place.folder, folder)
    decreases @rank(step.folder)

    step = @place_above(step) else return false
  }

  true
}

fn Tree.check_same_kind(self, file: FileId, replaced: FileId) fails Refusal {
  if @kind(file) == @kind(replaced) { return }
  fail if @kind(replaced) == :folder { Refusal.is_a_folder } else { Refusal.not_a_folder }
}

// `removed` is told of each name that goes, with its file and one of the names that it has left.
pub fn Tree.remove(edit self, place: Place, removed: fn(Place, FileId, Place?)) fails Refusal {
  if @has_entries(@movable_occupant(place)) { fail :not_empty }
  @remove_all(place, removed)
}

pub fn Tree.remove_all(edit self, place: Place, removed: fn(Place, FileId, Place?)) fails Refusal {
  @unlink_all(place, @movable_occupant(place), removed)
}

// `top` is the file that has the place.
fn Tree.unlink_all(edit self, place: Place, top: FileId, removed: fn(Place, FileId, Place?)) {
  proved require @child(place.folder, place.name.bytes) == top
  claim if (old self).names_every_file() { @names_every_file() }
  claim if (old self).entries_of(top).size == 0 { @spares_all_but(top, old self) }

  // A list takes the place of recursion, since folders can be nested to any depth.
  var open: List<FileId> = if @has_entries(top) { [top] } else { [] }
  while open.last() is some(folder) {
    invariant if (old self).names_every_file() { @names_every_file() }
    invariant if (old self).entries_of(top).size == 0 {
      open.is_empty() and identical(self, old self)
    }

    invariant every held in open { @has(held) or @entries_of(held).size == 0 }
    invariant @has(place.folder) or @entries_of(place.folder).size == 0
    invariant if @child(place.folder, place.name.bytes) is some(file) { file == top }
    invariant if open.is_empty() { @entries_of(top).size == 0 } else { open[0] == top }

    if not @has_entries(folder) {
      _ = open.pop()
      continue
    }

    last = @entries(folder).size - 1
    child = @entries(folder).value_at(last).file
    if @has_entries(child) {
      open.push(child)
    } else {
      name: Text = @entries(folder).key_at(last)
      @unlink(Place { folder, name })
      removed(Place { folder, name }, child, @first_place(child))
    }
  }

  @unlink(place)
  removed(place, top, @first_place(top))
}

fn Tree.movable_occupant(self, place: Place) -> FileId fails Refusal {
  file = @occupant(place) else fail :not_found
  if file == root { fail :is_the_root }
  file
}

fn Tree.has_entries(self, file: FileId) -> Bool {
  @nodes[file.record].body is :folder(entries) and not entries.is_empty()
}

// Removes a name, and the file too if that was its last.
fn Tree.unlink(edit self, place: Place) {
  proved require @has(place.folder) or @entries_of(place.folder).size == 0
  proved require if @child(place.folder, place.name.bytes) is some(file) {
    @entries_of(file).size == 0
  }

  claim if (old self).names_every_file() { @names_every_file() }
  claim @spares_all_but((old self).child(place.folder, place.name.bytes), old self)
  claim every other: FileId {
    @entries_of(other).size
      == (old self).entries_of(other).size - Int(other.record == place.folder.record)
  }

  claim @differs_at(old self, place, none)
  claim @ranks == old @ranks

  file = @detach(place)
  if @nodes[file.record].links.size() == 0 {
    @nodes[file.record] = Node { body: :file([]) }
    @identities.release(file)
  }
}

// The new file has no name yet, but is ranked so that it can get one in `_parent`.
fn Tree.add_node(edit self, take body: Body, origin: u64, _parent: FileId) -> FileId? {
  proved require @has(_parent)
  proved require body.entry_list().size == 0
  claim if result is some(file) {
    @is_nameless(file)
      and @origin(file) == origin
      and not (old self).was_issued(file)
      and @rank(_parent) < @rank(file)
  } else {
    identical(self, old self)
  }

  claim every other: FileId {
    if result != other {
      @has(other) == (old self).has(other)
        and if @has(other) { identical(@nodes[other.record], (old @nodes)[other.record]) }
    }
  }

  file = try @identities.issue(origin)
  if file.record == @nodes.size {
    @nodes.push(Node { body })
  } else {
    @nodes[file.record] = Node { body }
  }

  spec rank = Rank { value: (old self).rank(_parent) + 1 }
  @ranks = proof_only(
    if file.record < @ranks.size { @ranks.with_item_at(file.record, rank) } else { @ranks + [rank] }
  )

  file
}

// Gives the file a name at a vacant place.
fn Tree.attach(edit self, file: FileId, place: Place) {
  proved require @has(file), file != root, @is_folder(place.folder), is_name(place.name.bytes)
  proved require @child(place.folder, place.name.bytes) is none
  proved require if @is_folder(file) { @is_nameless(file) and @rank(place.folder) < @rank(file) }
  claim @has_same_files(old self)
  claim every other: FileId {
    @links_of(other).size == (old self).links_of(other).size + Int(other.record == file.record)
  }

  claim @differs_at(old self, place, file)

  link = Link { folder: place.folder, entry: u32(@nodes[place.folder.record].entries().size) }
  entry = Entry { file, link: u32(@nodes[file.record].links.size()) }
  @nodes[place.folder.record].entries()[place.name] = entry
  @nodes[file.record].links.push(link)
}

// Takes a name away from its file, and returns the file.
fn Tree.detach(edit self, place: Place) -> FileId {
  proved require @has(place.folder) or @entries_of(place.folder).size == 0
  claim @has_same_files(old self)
  claim result == (old self).child(place.folder, place.name.bytes), @has(result), result != root
  claim every other: FileId {
    @links_of(other).size == (old self).links_of(other).size - Int(other.record == result.record)
  }

  claim every other: FileId {
    @entries_of(other).size
      == (old self).entries_of(other).size - Int(other.record == place.folder.record)
  }

  claim @differs_at(old self, place, none)

  entry = @nodes[place.folder.record].entries().swap_remove(place.name)
    else panic("the place is occupied")

  // The folder's last entry has moved into the gap, so its file's link has to follow.
  gap = @nodes[entry.file.record].links.at(entry.link).entry
  if gap < @nodes[place.folder.record].entries().size {
    moved = @nodes[place.folder.record].entries().value_at(gap)
    @nodes[moved.file.record].links.at(moved.link).entry = gap
  }

  // The file's last link fills its own gap in the same way.
  edit links = @nodes[entry.file.record].links
  last = links.pop()
  if entry.link < links.size() {
    links.at(entry.link) = last
    @nodes[last.folder.record].entries().value_at(last.entry).link = entry.link
  }

  // Only the last entry and the last link have moved, and what led to each has followed it.
  spec before = old self
  spec last_entry = before.entries_of(place.folder).size - 1
  spec last_link = before.links_of(entry.file).size - 1
  prove gap <= last_entry
    and before.entries_of(place.folder)[gap].value == entry
    and before.entries_of(place.folder)[gap].key == place.name
  prove every id: FileId {
    @entries_of(id).size == before.entries_of(id).size - Int(id.record == place.folder.record)
  }

  prove every id: FileId {
    @links_of(id).size == before.links_of(id).size - Int(id.record == entry.file.record)
  }

  prove every id: FileId {
    every at in 0..@entries_of(id).size {
      was = before.entries_of(id)[if id == place.folder and at == gap { last_entry } else { at }]
      now = @entries_of(id)[at]
      if before.has(id) {
        now.key == was.key
          and now.value.file == was.value.file
          and now.value.link
            == if was.value.file == entry.file and was.value.link == last_link {
              entry.link
            } else {
              was.value.link
            }
      }
    }
  }

  prove every id: FileId {
    every at in 0..@links_of(id).size {
      was = before.links_of(id)[if id == entry.file and at == entry.link { last_link } else { at }]
      now = @links_of(id)[at]
      if before.has(id) {
        now.folder == was.folder
          and now.entry
            == if was.folder == place.folder and was.entry == last_entry { gap } else { was.entry }
      }
    }
  }

  entry.file
}

fn Tree.entries(self, folder: FileId) -> read Map<Text, Entry> { @nodes[folder.record].entries() }

fn Node.entries(self) -> edit Map<Text, Entry> {
  :folder(entries) = edit @body else panic("only a folder has entries")
  entries.value
}

fn Links.size(self) -> Int {
  claim result == @items().size

  if @first is none { 0 } else { 1 + @others.size }
}

fn Links.at(self, index: Int) -> edit Link {
  if index == 0 { @first else panic("the file has a name") } else { @others[index - 1] }
}

fn Links.push(edit self, link: Link) {
  claim @items() == (old self).items() + [link]

  if @first is none { @first = link } else { @others.push(link) }
}

fn Links.pop(edit self) -> Link {
  claim (old self).items() == @items() + [result]

  @others.pop() else @first.take() else panic("the file has a name")
}
