// Helpers for the worked examples of expanding an atom.
import seitz { Expansion, Group }

pub fn expanded(group: Group, point: [F64; 3], tolerance: F64 = 0.001) -> Expansion {
  var atom = Expansion.new()
  atom.expand(group, point, tolerance)
  atom
}

// The position of the first operation that gives each site.
pub fn positions(atom: Expansion) -> List<Int> { atom.sites().map(site => Int(site.position)) }

pub fn expect_sites(atom: Expansion, expected: [(Int, [F64; 3])]) {
  expect atom.sites().size == expected.size
  for k, (position, point) in expected {
    expect atom.sites()[k].position == position
    for i in 0..3 { expect (atom.sites()[k].point[i] - point[i]).abs() < 1e-15 }
  }
}
