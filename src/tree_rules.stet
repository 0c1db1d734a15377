// What it means for a tree to be sound. These definitions are only for claims, and never run.
part of tree

// Whether each file but the root has a name.
pub spec fn Tree.names_every_file(self) -> Bool {
  every file: FileId { not @is_nameless(file) }
}

// The root is a folder with no name, any other folder has at most one, and the two directions
// agree.
spec fn Tree.is_linked(self) -> Bool {
  @is_folder(root)
    and @links_of(root).size == 0
    and (every file: FileId {
      if @has(file) { file.record < @nodes.size }
    })
    and (every folder: FileId {
      if @is_folder(folder) { @links_of(folder).size <= 1 }
    })
    and @entries_lead_back()
    and @links_lead_back()
}

// Each entry is for a file that exists, and that file has the link back to it.
spec fn Tree.entries_lead_back(self) -> Bool {
  every folder: FileId {
    every at in 0..@entries_of(folder).size {
      entry = @entries_of(folder)[at].value
      if @has(folder) {
        @has(entry.file)
          and entry.link < @links_of(entry.file).size
          and @links_of(entry.file)[entry.link].folder == folder
          and @links_of(entry.file)[entry.link].entry == at
      }
    }
  }
}

// Each link is to a folder that exists, and that folder has the entry for it.
spec fn Tree.links_lead_back(self) -> Bool {
  every file: FileId {
    every at in 0..@links_of(file).size {
      link = @links_of(file)[at]
      if @has(file) {
        @has(link.folder)
          and link.entry < @entries_of(link.folder).size
          and @entries_of(link.folder)[link.entry].value.file == file
          and @entries_of(link.folder)[link.entry].value.link == at
      }
    }
  }
}

// Each folder has a higher rank than the one that it's in, so none is inside itself, and the way up
// from any folder comes to an end.
spec fn Tree.is_ranked(self) -> Bool {
  @ranks.size == @nodes.size and every folder: FileId {
    if @parent(folder) is some(parent) { @rank(parent) < @rank(folder) }
  }
}

spec data Rank { value: Int } where value >= 0

spec fn Tree.rank(self, folder: FileId) -> Int {
  if folder.record < @ranks.size { @ranks[folder.record].value } else { 0 }
}

spec fn Tree.parent(self, folder: FileId) -> FileId? {
  if @is_folder(folder) and @links_of(folder).size > 0 { @links_of(folder)[0].folder } else { none }
}

// Whether a folder is the top one, or is inside it at any depth.
spec fn Tree.is_within(self, folder: FileId, top: FileId) -> Bool {
  decreases @rank(folder)
  claim if result { @rank(top) <= @rank(folder) }

  folder == top or (@parent(folder) is some(parent) and @is_within(parent, top))
}

spec fn Tree.is_nameless(self, file: FileId) -> Bool {
  @has(file) and file != root and @links_of(file).size == 0
}

pub spec fn Tree.is_folder(self, file: FileId) -> Bool {
  @has(file) and file.record < @nodes.size and @nodes[file.record].body is :folder(_)
}

spec fn Tree.entries_of(self, folder: FileId) -> [MapEntry<Text, Entry>] {
  if folder.record < @nodes.size { @nodes[folder.record].body.entry_list() } else { [] }
}

spec fn Body.entry_list(self) -> [MapEntry<Text, Entry>] {
  if self is :folder(entries) { entries.value.entry_list() } else { [] }
}

spec fn Tree.links_of(self, file: FileId) -> [Link] {
  if file.record < @nodes.size { @nodes[file.record].links.items() } else { [] }
}

spec fn Links.items(self) -> [Link] {
  if @first is some(first) { [first] + @others } else { [] }
}

// The file that has this name in this folder, going by the folder's entries alone.
spec fn Tree.child(self, folder: FileId, name: [u8]) -> FileId? {
  if not @has(folder) { return none }
  at = @entries_of(folder).find_where(entry => entry.key.bytes == name) else return none
  @entries_of(folder)[at].value.file
}

spec fn Tree.has_same_files(self, other: Tree) -> Bool {
  identical(@identities, other.identities)
    and @ranks == other.ranks
    and every file: FileId { @is_folder(file) == other.is_folder(file) }
}

pub spec fn Tree.spares_all_but(self, lost: FileId?, before: Tree) -> Bool {
  every file: FileId {
    if before.has(file) and file != lost {
      @has(file) and @is_folder(file) == before.is_folder(file)
    }
  }
}

// Whether the place has this occupant, and every other place has the one that it had before.
spec fn Tree.differs_at(self, before: Tree, place: Place, occupant: FileId?) -> Bool {
  every folder: FileId {
    every name: Text {
      @child(folder, name)
        == if folder == place.folder and name == place.name {
          occupant
        } else {
          before.child(folder, name.bytes)
        }
    }
  }
}

spec fn Tree.has_valid_names(self) -> Bool {
  every folder: FileId {
    if @has(folder) {
      every entry in @entries_of(folder) { is_name(entry.key.bytes) }
    }
  }
}

spec fn is_name(name: [u8]) -> Bool {
  name.size > 0 and not name.has('/') and not name.has('\0') and not is_dots(name)
}

spec fn is_dots(name: [u8]) -> Bool { name == ".".bytes or name == "..".bytes }

spec fn is_path(path: [u8]) -> Bool {
  path.size > 0
    and path[0] == '/'
    and not path.has('\0')
    and every name in path.parts('/') { not is_dots(name) }
}

// Whether a file could be here.
pub spec fn Tree.is_place(self, place: Place) -> Bool {
  @is_folder(place.folder)
    and (is_name(place.name.bytes) or (place.folder == root and place.name.size == 0))
}

pub spec fn Tree.file_in(self, place: Place) -> FileId? {
  if place.folder == root and place.name.size == 0 {
    root
  } else {
    @child(place.folder, place.name.bytes)
  }
}

// What a path means. This goes down from the root, and never reads a link.
pub spec fn Tree.file_at(self, path: [u8]) -> FileId? {
  if is_path(path) { @walk(path.parts('/')) } else { none }
}

spec fn Tree.walk(self, names: [[u8]]) -> FileId? {
  decreases names.size

  name = names.last() else return root
  folder = @walk(names[..names.size - 1]) else return none
  if name.size == 0 { folder } else { @child(folder, name) }
}

// A place's path. This goes up by the links.
pub spec fn Tree.spelling(self, place: Place) -> [u8] {
  @prefix(place.folder) + ['/'] + place.name.bytes
}

// A folder's path, but empty for the root.
spec fn Tree.prefix(self, folder: FileId) -> [u8] {
  decreases @rank(folder)

  parent = @parent(folder) else return []
  @prefix(parent) + ['/'] + @name_of(@links_of(folder)[0])
}

spec fn Tree.name_of(self, link: Link) -> [u8] {
  if link.entry < @entries_of(link.folder).size {
    @entries_of(link.folder)[link.entry].key.bytes
  } else {
    []
  }
}

spec fn Tree.link_path(self, link: Link) -> [u8] { @prefix(link.folder) + ['/'] + @name_of(link) }

// Whether these are all of the paths that lead to the file, each once and with no extra slashes.
pub spec fn Tree.are_paths_of(self, file: FileId, paths: [Text]) -> Bool {
  (every path in paths {
    @file_at(path.bytes) == file and tidied(path.bytes) == path.bytes
  })
    and (every path: Text {
      if @file_at(path.bytes) == file {
        any found in paths { found.bytes == tidied(path.bytes) }
      }
    })
    and every later in 0..paths.size {
      every earlier in 0..later { paths[earlier] != paths[later] }
    }
}

// A path without its extra slashes.
pub spec fn tidied(path: [u8]) -> [u8] {
  tidy = joined(path.parts('/'))
  if tidy.size == 0 { "/".bytes } else { tidy }
}

spec fn joined(names: [[u8]]) -> [u8] {
  decreases names.size

  name = names.last() else return []
  above = joined(names[..names.size - 1])
  if name.size == 0 { above } else { above + ['/'] + name }
}
