// Steps in the tree's proofs.
part of tree

// Before two folders move, they and all that's in them are given ranks above a floor.
spec fn Tree.ranks_raised(self, one: FileId, other: FileId, floor: Int) -> [Rank] {
  require floor >= 0

  range_list(0, @ranks.size).map(record => {
    is_moving = any folder: FileId {
      folder.record == record
        and @is_folder(folder)
        and (@is_within(folder, one) or @is_within(folder, other))
    }

    Rank { value: (@ranks.get(record)?.value else 0) + if is_moving { floor + 1 } else { 0 } }
  })
}

proof fn ranks_stay_ordered(tree: Tree, one: FileId, other: FileId, floor: Int) {
  require floor >= 0

  spec raised = tree.ranks_raised(one, other, floor)
  claim raised.size == tree.ranks.size
  claim every folder: FileId {
    if tree.is_folder(folder) {
      raised[folder.record].value
        == tree.rank(folder)
          + if tree.is_within(folder, one) or tree.is_within(folder, other) { floor + 1 } else { 0 }
    }
  }

  claim every folder: FileId {
    if tree.parent(folder) is some(parent) {
      raised[parent.record].value < raised[folder.record].value
    }
  }
}

proof fn only_full_folders_enclose(tree: Tree, folder: FileId, top: FileId) {
  decreases tree.rank(folder)
  claim if folder != top and tree.is_within(folder, top) { tree.entries_of(top).size > 0 }

  if tree.parent(folder) is some(parent) { only_full_folders_enclose(tree, parent, top) }
}
