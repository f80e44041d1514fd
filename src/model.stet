// A tree that has been checked, and the file that holds one:
//
//   4 bytes   "FTS1"
//   the tree  as tree.stet describes it
//   4 bytes   the CRC-32 of the tree, little-endian

import crc
import ./check { Malformed }

const signature = "FTS1"

pub type Model { pub readonly tree: List<u8> }
  claim check.is_tree(@tree, check.max_levels)

pub type Refusal = not_a_model | damaged | malformed(Malformed)

pub Refusal is Shown {
  fn text(self) -> Text {
    match self {
      :not_a_model => "it isn't a model file"
      :damaged => "its checksum is wrong, so it's damaged or cut short"
      :malformed(node) => "the node at byte {node.at} of its tree {node.flaw.message}"
    }
  }
}

pub fn Model.of(take tree: List<u8>) -> Model fails Refusal {
  claim succeeds == check.is_tree(old tree, check.max_levels)
  claim if succeeds { result.tree == old tree }

  check.check_tree(tree) catch node { fail Refusal.malformed(node) }
  Model { tree }
}

pub fn Model.encode(self) -> List<u8> {
  var file = concat([signature, @tree])
  file.put_le32(crc.crc32(0, @tree))
  file
}

// The file's own list becomes the tree.
pub fn decode(take file: List<u8>) -> Model fails Refusal {
  claim succeeds == holds_a_tree(old file)
  claim if succeeds { result.tree == (old file)[4..(old file).size - 4] }
  claim never panics except ["deep recursion"]
  claim terminates

  if not file.starts_with(signature) { fail Refusal.not_a_model }
  if file.size < 8 { fail Refusal.damaged }
  end = file.size - 4
  if file.load_le32(end) != crc.crc32(0, file[4..end]) { fail Refusal.damaged }
  var tree = file
  tree.truncate(end)
  tree.remove_range(0, 4)
  Model.of(tree)
}

spec fn holds_a_tree(file: [u8]) -> Bool {
  file.size >= 8
    and file.starts_with(signature)
    and file.load_le32(file.size - 4) == crc.crc32(0, file[4..file.size - 4])
    and check.is_tree(file[4..file.size - 4], check.max_levels)
}
