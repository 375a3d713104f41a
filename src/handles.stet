// A handle says where its node is in a tree that never changes, so the server keeps nothing for it,
// and it can't go stale.
must only panic explicitly

import ./tree_ids { TreeId }

// Its text is "tree.start.depth".
pub data Handle { tree: TreeId, start: Size, depth: Size }

pub fn Handle.to_text(self) -> Text {
  claim Handle.parse(result) == self

  "{@tree}.{@start}.{@depth}"
}

pub fn Handle.parse(text: Str) -> Handle? {
  claim never panics

  (tree, rest) = text.cut('.')
  (start, depth) = (try rest).cut('.')
  Handle {
    tree: try parse_size(tree),
    start: try parse_size(start),
    depth: try parse_size(try depth),
  }
}

fn parse_size(text: Str) -> Size? { Size.of(try text.parse_digits(10)) }
