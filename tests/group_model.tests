// A slow, plain model of groups and sites, written from their rules. It calls none of the package's
// code, and its coordinates are exact.
import seitz { CentringProblem, GroupProblem }
import ./operation_model { Model, is_storable }

pub const unmoved = Model { rotation: [[1, 0, 0], [0, 1, 0], [0, 0, 1]], translation: [0, 0, 0] }

// Every product of the generators, or none if they're too many or one is too large.
pub fn closure(generators: [Model]) -> Set<Model>? {
  var found = Set.of([unmoved]), waiting: List<Model> = [unmoved]
  while waiting.pop() is some(operation) {
    for generator in generators {
      product = generator.after(operation)
      if found.has(product) { continue }
      if found.size == 192 or not is_storable(product.rotation) { return none }
      found.add(product)
      waiting.push(product)
    }
  }

  found
}

pub fn fault_in(list: [Model]) -> GroupProblem? {
  if list.is_empty() { return :empty }
  if list.size > 192 { return :too_many }
  for at, operation in list {
    if list[..at].has(operation) { return :repeated(at) }
  }

  all = Set.of(list)
  for i, second in list {
    for j, first in list {
      if not all.has(second.after(first)) { return :not_closed(i, j) }
    }
  }

  none
}

pub fn pure_translations(list: [Model]) -> List<Model> {
  list.filter(operation => operation.rotation == unmoved.rotation and operation != unmoved)
}

// The letter's vectors, in sixths of a cell edge.
fn vectors_of(letter: Str) -> List<[Int; 3]> fails GroupProblem {
  match letter.upper_ascii() {
    "P" => []
    "A" => [[0, 3, 3]]
    "B" => [[3, 0, 3]]
    "C" => [[3, 3, 0]]
    "I" => [[3, 3, 3]]
    "R" => [[4, 2, 2], [2, 4, 4]]
    "F" => [[0, 3, 3], [3, 0, 3], [3, 3, 0]]
    else => fail :unknown_letter
  }
}

pub fn whole_list(given: [Model], letter: Str) -> List<Model> fails GroupProblem {
  shifts =
    vectors_of(letter).map(([x, y, z]) => Model { ..unmoved, translation: [4 * x, 4 * y, 4 * z] })
  var list = copy given
  for shift in shifts {
    for operation in given { list.push_unique(shift.after(operation)) }
  }

  if fault_in(list) is some(problem) { fail problem }
  if list.size > given.size and pure_translations(given).any(own => not shifts.has(own)) {
    fail :centred_otherwise
  }

  list
}

pub fn centred(group: [Model], letter: Str) -> List<Model> fails CentringProblem {
  whole_list(group, letter) catch problem {
    match problem {
      :unknown_letter => fail :unknown_letter
      :too_many => fail :too_many
      :not_closed(_, _) => fail :not_closed
      :centred_otherwise => fail :centred_otherwise
      else => panic("a group isn't empty and has no repeats")
    }
  }
}

// Coordinates are whole numbers, with this many to a cell edge.
pub const edge: i128 = 3 << 60

pub type Point = [i128; 3]

pub fn exact(coordinate: F64) -> i128 {
  part = (coordinate - coordinate.trunc()).ldexp(60).to_int() else panic("it's under 2^60")
  3 * i128(part)
}

pub fn image(operation: Model, point: Point) -> Point {
  var moved = [i128(0); 3]
  for i in 0..3 {
    moved[i] = i128(operation.translation[i]) * (edge / 24)
    for j in 0..3 { moved[i] += i128(operation.rotation[i][j]) * point[j] }
  }

  moved
}

// The longest distance along an axis, ignoring whole cells.
pub fn apart(a: Point, b: Point) -> i128 {
  var longest: i128 = 0
  for i in 0..3 {
    forward = ((a[i] - b[i]) % edge + edge) % edge
    longest = max(longest, min(forward, edge - forward))
  }

  longest
}

pub fn holding(group: [Model], point: Point, tolerance: i128) -> List<Model> {
  group.filter(operation => apart(image(operation, point), point) <= tolerance)
}

// The position of the first operation that gives each site.
pub fn site_positions(group: [Model], symmetry: [Model]) -> List<Int> {
  var given = Set<Model>(), positions = List<Int>()
  for position, operation in group {
    if given.has(operation) { continue }
    positions.push(position)
    for first in symmetry { given.add(operation.after(first)) }
  }

  positions
}
