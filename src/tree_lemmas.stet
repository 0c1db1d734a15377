// Steps in the tree's proofs.
part of tree

// Before two folders move, they and all that's in them are given ranks above a floor.
spec fn Tree.ranks_raised(self, one: FileId, other: FileId, floor: Int) -> [Rank] {
  require floor >= 0

  range_list(0, @ranks.size).map(record => {
    is_moving = any folder: FileId {
      folder.record == record
        and @is_folder(folder)
        and (@is_within(folder, one) or @is_within(folder, other))
    }

    Rank { value: (@ranks.get(record)?.value else 0) + if is_moving { floor + 1 } else { 0 } }
  })
}

proof fn ranks_stay_ordered(tree: Tree, one: FileId, other: FileId, floor: Int) {
  require floor >= 0

  spec raised = tree.ranks_raised(one, other, floor)
  claim raised.size == tree.ranks.size
  claim every folder: FileId {
    if tree.is_folder(folder) {
      raised[folder.record].value
        == tree.rank(folder)
          + if tree.is_within(folder, one) or tree.is_within(folder, other) { floor + 1 } else { 0 }
    }
  }

  claim every folder: FileId {
    if tree.parent(folder) is some(parent) {
      raised[parent.record].value < raised[folder.record].value
    }
  }
}

proof fn only_full_folders_enclose(tree: Tree, folder: FileId, top: FileId) {
  decreases tree.rank(folder)
  claim if folder != top and tree.is_within(folder, top) { tree.entries_of(top).size > 0 }

  if tree.parent(folder) is some(parent) { only_full_folders_enclose(tree, parent, top) }
}

proof fn lost_walks_stay_lost(tree: Tree, names: [[u8]], count: Int) {
  require 0 <= count <= names.size
  decreases names.size
  claim if tree.walk(names[..count]) is none { tree.walk(names) is none }

  if count < names.size { lost_walks_stay_lost(tree, names[..names.size - 1], count) }
}

proof fn one_more_name(tree: Tree, prefix: [u8], folder: FileId, name: [u8]) {
  require is_name(name), tree.walk(prefix.parts('/')) == folder, prefix.size == 0 or is_path(prefix)

  spec path = prefix + ['/'] + name
  claim is_path(path) and tree.walk(path.parts('/')) == tree.child(folder, name)

  parts_join(prefix, '/', name)
}

proof fn prefix_leads_back(tree: Tree, folder: FileId) {
  require tree.names_every_file(), tree.is_folder(folder)
  decreases tree.rank(folder)
  claim tree.walk(tree.prefix(folder).parts('/')) == folder
  claim tree.prefix(folder).size == 0 or is_path(tree.prefix(folder))

  if tree.parent(folder) is some(parent) {
    prefix_leads_back(tree, parent)
    one_more_name(tree, tree.prefix(parent), parent, tree.name_of(tree.links_of(folder)[0]))
  }
}

proof fn spelling_leads_back(tree: Tree, place: Place) {
  require tree.names_every_file(), tree.file_in(place) is not none
  claim tree.file_at(tree.spelling(place)) == tree.file_in(place)

  prefix_leads_back(tree, place.folder)
  if place.name.size > 0 {
    one_more_name(tree, tree.prefix(place.folder), place.folder, place.name.bytes)
  } else {
    slash_is_the_root(tree)
  }
}

proof fn slash_is_the_root(tree: Tree) {
  claim tree.file_at("/".bytes) == root

  parts_join([], '/', [])
}
