// A tree's part of an image. The nodes are kept just as they are, since the order of a file's links
// and of a folder's entries decides which name a bookmark follows once its own is removed.
part of tree

// `depths` has each folder's distance from the root, by record number. They let one pass show that
// no folder is inside itself.
pub type TreeImage { identities: IdentitiesImage, nodes: List<Node>, depths: List<Size> }

pub TreeImage is Bytes
pub Node is Bytes
pub Links is Bytes
pub Link is Bytes
pub Entry is Bytes

pub fn Tree.image(self) -> TreeImage {
  claim @is_kept_in(result)

  TreeImage { identities: @identities.image(), nodes: @nodes, depths: @depths() }
}

fn Tree.depths(self) -> List<Size> {
  var depths = List<Size>.filled(@nodes.size, 0), unvisited: List<FileId> = [root]
  while unvisited.pop() is some(folder) {
    for _, entry in @entries(folder) {
      if @kind(entry.file) != :folder { continue }
      depths[entry.file.record] = depths[folder.record] + 1
      unvisited.push(entry.file)
    }
  }

  depths
}

// Returns none unless the image keeps every rule of a tree.
pub fn Tree.open(take image: TreeImage) -> Tree? {
  claim never panics
  claim if result is some(tree) { tree.names_every_file() }
  claim every closed: Tree {
    if closed.is_kept_in(image) and result is some(opened) { opened.matches(closed) }
  }

  TreeImage { identities: saved, nodes, depths } = take image
  identities = try Identities.open(saved)
  if nodes.size != identities.record_count() or depths.size != nodes.size { return none }
  if not identities.is_live(root) { return none }
  for number, node in nodes {
    invariant every file: FileId {
      if identities.is_live(file) and file.record < number {
        is_placed(file, nodes[file.record], depths)
          and links_agree(file, nodes, identities)
          and entries_agree(file, nodes, identities)
      }
    }

    is_sound = if identities.user_of(number) is some(file) {
      is_placed(file, node, depths)
        and links_match(file, nodes, identities)
        and entries_match(file, nodes, identities)
    } else {
      node.links.size() == 0 and node.body is :file([])
    }

    if not is_sound { return none }
  }

  Tree { identities, nodes, ranks: proof_only(depths.map(value => Rank { value })) }
}

// The root is a folder with no name, any other folder has one in a shallower folder, and a file has
// at least one.
fn is_placed(file: FileId, node: Node, depths: [Size]) -> Bool {
  link = node.links.first else return file == root and node.body is :folder(_)
  if file == root { return false }
  if node.body is :file(_) { return true }
  node.links.others.is_empty()
    and depths.get(link.folder.record) is some(above)
    and above < depths[file.record]
}

// Whether each of a file's links leads to an entry that leads back to it.
fn links_match(file: FileId, nodes: [Node], identities: Identities) -> Bool {
  proved require identities.is_live(file), nodes.size == identities.record_count()
  claim if result { links_agree(file, nodes, identities) }

  links = nodes[file.record].links
  for at in 0..links.size() {
    link = links.at(at)
    if not identities.is_live(link.folder) { return false }
    :folder(entries) = nodes[link.folder.record].body else return false
    if link.entry >= entries.size { return false }
    entry = entries.value_at(link.entry)
    if entry.file != file or entry.link != at { return false }
  }

  true
}

// Whether each of a folder's entries has a valid name, and leads to a link that leads back to it.
fn entries_match(folder: FileId, nodes: [Node], identities: Identities) -> Bool {
  proved require identities.is_live(folder), nodes.size == identities.record_count()
  claim if result { entries_agree(folder, nodes, identities) }

  :folder(entries) = nodes[folder.record].body else return true
  for at in 0..entries.size {
    entry = entries.value_at(at)
    if not is_valid_name(entries.key_at(at)) or not identities.is_live(entry.file) { return false }
    links = nodes[entry.file.record].links
    if entry.link >= links.size() { return false }
    link = links.at(entry.link)
    if link.folder != folder or link.entry != at { return false }
  }

  true
}

fn is_valid_name(name: Str) -> Bool {
  claim result == is_name(name.bytes)

  not (name.is_empty() or name.has('/') or name.has('\0') or name == "." or name == "..")
}

spec fn links_agree(file: FileId, nodes: [Node], identities: Identities) -> Bool {
  file.record < nodes.size and every at, link in nodes[file.record].links.items() {
    identities.is_live(link.folder)
      and link.folder.record < nodes.size
      and link.entry < nodes[link.folder.record].body.entry_list().size
      and nodes[link.folder.record].body.entry_list()[link.entry].value.file == file
      and nodes[link.folder.record].body.entry_list()[link.entry].value.link == at
  }
}

spec fn entries_agree(folder: FileId, nodes: [Node], identities: Identities) -> Bool {
  folder.record < nodes.size and every at, entry in nodes[folder.record].body.entry_list() {
    Entry { file, link } = entry.value
    is_name(entry.key.bytes)
      and identities.is_live(file)
      and file.record < nodes.size
      and link < nodes[file.record].links.items().size
      and nodes[file.record].links.items()[link].folder == folder
      and nodes[file.record].links.items()[link].entry == at
  }
}

pub spec fn Tree.is_kept_in(self, image: TreeImage) -> Bool {
  @identities.is_kept_in(image.identities) and nodes_match(@nodes, image.nodes)
}

// Whether two trees have the same files, with the same ids, origins, names and contents.
pub spec fn Tree.matches(self, other: Tree) -> Bool {
  @identities.matches(other.identities) and nodes_match(@nodes, other.nodes)
}

pub spec fn TreeImage.matches(self, other: TreeImage) -> Bool {
  @identities == other.identities and nodes_match(@nodes, other.nodes)
}

// This isn't `identical`, since a Map that's read back may have another hash table.
spec fn nodes_match(nodes: [Node], others: [Node]) -> Bool {
  nodes.size == others.size and every at, node in nodes {
    node.links == others[at].links
      and node.body.entry_list() == others[at].body.entry_list()
      and match node.body {
        :file(contents) => others[at].body is :file(other) and other == contents
        :folder(_) => others[at].body is :folder(_)
      }
  }
}
