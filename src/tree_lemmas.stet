// Steps in the tree's proofs.
part of tree

// Before two folders move, they and all that's in them are given ranks above a floor.
spec fn Tree.ranks_raised(self, one: FileId, other: FileId, floor: Int) -> [Rank] {
  require floor >= 0

  range_list(0, @ranks.size).map(record => {
    is_moving = any folder: FileId {
      folder.record == record
        and @is_folder(folder)
        and (@is_within(folder, one) or @is_within(folder, other))
    }

    Rank { value: (@ranks.get(record)?.value else 0) + if is_moving { floor + 1 } else { 0 } }
  })
}

proof fn ranks_stay_ordered(tree: Tree, one: FileId, other: FileId, floor: Int) {
  require floor >= 0

  spec raised = tree.ranks_raised(one, other, floor)
  claim raised.size == tree.ranks.size
  claim every folder: FileId {
    if tree.is_folder(folder) {
      raised[folder.record].value
        == tree.rank(folder)
          + if tree.is_within(folder, one) or tree.is_within(folder, other) { floor + 1 } else { 0 }
    }
  }

  claim every folder: FileId {
    if tree.parent(folder) is some(parent) {
      raised[parent.record].value < raised[folder.record].value
    }
  }
}

proof fn only_full_folders_enclose(tree: Tree, folder: FileId, top: FileId) {
  decreases tree.rank(folder)
  claim if folder != top and tree.is_within(folder, top) { tree.entries_of(top).size > 0 }

  if tree.parent(folder) is some(parent) { only_full_folders_enclose(tree, parent, top) }
}

proof fn lost_walks_stay_lost(tree: Tree, names: [[u8]], count: Int) {
  require 0 <= count <= names.size
  decreases names.size
  claim if tree.walk(names[..count]) is none { tree.walk(names) is none }

  if count < names.size { lost_walks_stay_lost(tree, names[..names.size - 1], count) }
}

proof fn one_more_name(tree: Tree, prefix: [u8], folder: FileId, name: [u8]) {
  require is_name(name), tree.walk(prefix.parts('/')) == folder, prefix.size == 0 or is_path(prefix)

  spec path = prefix + ['/'] + name
  claim is_path(path) and tree.walk(path.parts('/')) == tree.child(folder, name)
  claim joined(path.parts('/')) == joined(prefix.parts('/')) + ['/'] + name
}

proof fn prefix_leads_back(tree: Tree, folder: FileId) {
  require tree.names_every_file(), tree.is_folder(folder)
  decreases tree.rank(folder)
  claim tree.walk(tree.prefix(folder).parts('/')) == folder
  claim tree.prefix(folder).size == 0 or is_path(tree.prefix(folder))
  claim joined(tree.prefix(folder).parts('/')) == tree.prefix(folder)

  if tree.parent(folder) is some(parent) {
    prefix_leads_back(tree, parent)
    one_more_name(tree, tree.prefix(parent), parent, tree.name_of(tree.links_of(folder)[0]))
  }
}

proof fn spelling_leads_back(tree: Tree, place: Place) {
  require tree.names_every_file(), tree.file_in(place) is not none
  claim tree.file_at(tree.spelling(place)) == tree.file_in(place)

  prefix_leads_back(tree, place.folder)
  if place.name.size > 0 {
    one_more_name(tree, tree.prefix(place.folder), place.folder, place.name.bytes)
  }
}

proof fn slash_is_the_root(tree: Tree) {
  claim tree.file_at("/".bytes) == root and tidied("/".bytes) == "/".bytes
}

proof fn link_leads_back(tree: Tree, file: FileId, at: Int) {
  require tree.names_every_file(), tree.has(file), 0 <= at < tree.links_of(file).size

  spec link = tree.links_of(file)[at]
  claim tree.file_at(tree.link_path(link)) == file
  claim tidied(tree.link_path(link)) == tree.link_path(link)

  prefix_leads_back(tree, link.folder)
  one_more_name(tree, tree.prefix(link.folder), link.folder, tree.name_of(link))
}

proof fn links_differ(tree: Tree, file: FileId, earlier: Int, later: Int) {
  require tree.names_every_file(), tree.has(file), 0 <= earlier < later < tree.links_of(file).size

  spec one = tree.links_of(file)[earlier]
  spec other = tree.links_of(file)[later]
  claim tree.link_path(one) != tree.link_path(other)

  prefix_leads_back(tree, one.folder)
  prefix_leads_back(tree, other.folder)
  parts_join(tree.prefix(one.folder), '/', tree.name_of(one))
  parts_join(tree.prefix(other.folder), '/', tree.name_of(other))
}

// Whether one of the file's links spells out these names.
spec fn Tree.is_spelled(self, file: FileId, names: [[u8]]) -> Bool {
  if file == root { return joined(names).size == 0 }
  @has(file) and any link in @links_of(file) { @link_path(link) == joined(names) }
}

proof fn walks_are_spelled(tree: Tree, names: [[u8]]) {
  decreases names.size
  claim if tree.walk(names) is some(file) { tree.is_spelled(file, names) }

  if names.size > 0 { walks_are_spelled(tree, names[..names.size - 1]) }
}

spec fn Tree.are_link_paths(self, file: FileId, paths: [Text]) -> Bool {
  if not @has(file) { return paths.size == 0 }
  if file == root { return paths.size == 1 and paths[0] == "/" }
  paths.size == @links_of(file).size
    and every at in 0..paths.size { paths[at].bytes == @link_path(@links_of(file)[at]) }
}

proof fn links_give_all_paths(tree: Tree, file: FileId, paths: [Text]) {
  require tree.names_every_file(), tree.are_link_paths(file, paths)
  claim tree.are_paths_of(file, paths)

  prove every path: Text {
    if tree.file_at(path.bytes) == file { tree.is_spelled(file, path.bytes.parts('/')) }
  } by {
    walks_are_spelled(tree, path.bytes.parts('/'))
  }

  if not tree.has(file) or file == root { return }
  prove every at in 0..paths.size {
    tree.file_at(paths[at].bytes) == file and tidied(paths[at].bytes) == paths[at].bytes
  } by {
    link_leads_back(tree, file, at)
  }

  prove every later in 0..paths.size {
    every earlier in 0..later { paths[earlier] != paths[later] }
  } by {
    links_differ(tree, file, earlier, later)
  }
}

pub proof fn lookups_match(one: Tree, other: Tree) {
  require one.matches(other)
  claim every path: Text { one.file_at(path.bytes) == other.file_at(path.bytes) }
}
