import ./helpers { lisbon }

fn is_cycle(members: [Size], edges: [(Size, Size)]) -> Bool {
  is_strongly_connected(members.map(lisbon), edges.map(((a, b)) => (lisbon(a), lisbon(b))))
}

test is_cycle {
  [1], []                                     => true
  [1, 2, 3], [(2, 3), (3, 1), (1, 2)]         => true
  [1, 2], [(1, 2)]                            => false
  [1, 2], [(2, 1)]                            => false
  [1, 2, 3], [(1, 2), (2, 1), (2, 3), (3, 3)] => false
}
