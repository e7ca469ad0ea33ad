// Proves that two storms with the same link are the same storm.
part of link

// A link never opens with another line, seed, place or branch than the one that it was made from,
// or with its forks the other way.
pub proof fn a_link_is_faithful(sent: Sketch, opened: Sketch) {
  require code_for(opened) == code_for(sent)
  claim opened.seed == sent.seed and opened.listener == sent.listener
  claim opened.stroke.points == sent.stroke.points
  claim are_alike(opened.branches, sent.branches) and opened.has_forks == sent.has_forks

  if not sent.has_forks or not sent.branches.is_empty() {
    // The header says where the plain link ends, and so where the branches begin.
    prove opened.stroke.points.size == sent.stroke.points.size
    branches_are_faithful(opened.branches, sent.branches)
  }

  plain_link_is_faithful(sent, opened)
}

// Each hangs from the same place as its like, takes the same ink, and has the same segments.
spec fn are_alike(a: [Branch], b: [Branch]) -> Bool {
  a.size == b.size and every i in 0..a.size {
    a[i].parent == b[i].parent
      and a[i].line.points == b[i].line.points
      and a[i].segments == b[i].segments
  }
}

proof fn plain_link_is_faithful(sent: Sketch, opened: Sketch) {
  require plain_bytes(opened) == plain_bytes(sent)
  claim opened.seed == sent.seed and opened.listener == sent.listener
  claim opened.stroke.points == sent.stroke.points
}

proof fn branch_is_faithful(a: Branch, b: Branch) {
  require branch_bytes(a) == branch_bytes(b)
  claim a.parent == b.parent and a.seed == b.seed and a.line.points == b.line.points
}

proof fn branches_are_faithful(a: [Branch], b: [Branch]) {
  require a.flat_map(branch_bytes) == b.flat_map(branch_bytes)
  claim are_alike(a, b)

  if a.size > 0 {
    prove a.flat_map(branch_bytes) == branch_bytes(a[0]) + a[1..].flat_map(branch_bytes)
  }

  if b.size > 0 {
    prove b.flat_map(branch_bytes) == branch_bytes(b[0]) + b[1..].flat_map(branch_bytes)
  }

  if a.size > 0 and b.size > 0 {
    branch_is_faithful(a[0], b[0])
    branches_are_faithful(a[1..], b[1..])
  }
}
