import ./tests/conversions { model_of, operation_of }
import ./tests/operation_model { Model, Recipe, is_storable }

const unit: Matrix = [[1, 0, 0], [0, 1, 0], [0, 0, 1]]

test "reducing drops whole lattice translations" {
  expect reduce(unit, [24, -48, 0]) == identity()
  expect reduce(unit, [-1, 25, 23]).translation() == [23, 1, 23]
  expect reduce(unit, [Int.min_value(), Int.max_value(), -12]).translation() == [16, 7, 12]
}

test "only a determinant of 1 or -1 is accepted" {
  mirror: Matrix = [[0, 1, 0], [1, 0, 0], [0, 0, 1]]
  expect reduce(mirror, [0, 0, 0]).rotation() == mirror
  expect reduce([[1, 0, 0], [1, 0, 0], [0, 0, 1]], [0, 0, 0]) fails :bad_determinant(0)
  expect reduce([[1, 1, 0], [1, -1, 0], [0, 0, 1]], [0, 0, 0]) fails :bad_determinant(-2)

  // This determinant is 1 modulo 2^16.
  expect reduce([[256, -1, 0], [1, 256, 0], [0, 0, 1]], [0, 0, 0]) fails :bad_determinant(65_537)
}

test "a matrix and its inverse both have to fit" {
  widest: Matrix = [[1, 32_767, -32_767], [0, 1, 0], [0, 0, 1]]
  expect reduce(widest, [0, 0, 0]).rotation() == widest

  entry = each(32_768, -32_768, Int.min_value(), Int.max_value())
  expect reduce([[1, entry, 0], [0, 1, 0], [0, 0, 1]], [0, 0, 0]) fails :too_large

  // The inverse has 256 * 128 in its corner.
  expect reduce([[1, 256, 0], [0, 1, 128], [0, 0, 1]], [0, 0, 0]) fails :too_large
}

test "equal operations are one key" {
  expect Set.of([identity(), reduce(unit, [24, 0, 0]), reduce(unit, [12, 0, 0])]).size == 2
}

fn expect_product(a: Model, b: Model) {
  left = operation_of(a)
  right = operation_of(b)
  expected = a.after(b)
  if is_storable(expected.rotation) {
    product = left.compose(right)
    expect model_of(product) == expected
    expect product == operation_of(expected)
  } else {
    expect left.compose(right) fails :too_large
  }
}

test "composing agrees with the model" (a: Recipe, b: Recipe) {
  expect_product(a.model(), b.model())
}

test "the argument is done first" {
  quarter_turn = reduce([[0, -1, 0], [1, 0, 0], [0, 0, 1]], [0, 0, 0])
  step_along_x = reduce(unit, [6, 0, 0])
  expect quarter_turn.compose(step_along_x).translation() == [0, 6, 0]
  expect step_along_x.compose(quarter_turn).translation() == [6, 0, 0]
}

test "a product that's too large is refused, and the record keeps its value" {
  shear = reduce([[1, 1, 0], [0, 1, 0], [0, 0, 1]], [0, 0, 0])
  var power = identity()
  for _ in 0..32_767 { power = power.compose(shear) }
  expect power.compose(shear) fails :too_large
  power = power.compose(shear) catch _ { power }
  expect power.rotation()[0] == [1, 32_767, 0]

  // This product fits, but its inverse doesn't.
  a = reduce([[1, 0, 0], [0, 1, 128], [0, 0, 1]], [0, 0, 0])
  expect a.compose(reduce([[1, 256, 0], [0, 1, 0], [0, 0, 1]], [0, 0, 0])) fails :too_large
}

test "the inverse of a screw axis turns and moves the other way" {
  screw = reduce([[1, -1, 0], [1, 0, 0], [0, 0, 1]], [0, 0, 4])
  expect screw.inverse() == reduce([[0, 1, 0], [-1, 1, 0], [0, 0, 1]], [0, 0, 20])
}

test "the model agrees that the inverse undoes an operation" (recipe: Recipe) {
  inverse = operation_of(recipe.model()).inverse()
  undo = model_of(inverse)
  expect undo.after(recipe.model()) == Model { rotation: unit, translation: [0, 0, 0] }
  expect inverse.inverse() == operation_of(recipe.model())
}

test "the largest entries invert and cancel exactly" {
  large = reduce([[32_767, 32_766, 0], [32_766, 32_765, 0], [0, 0, 1]], [23, 23, 23])
  expect large.inverse().rotation() == [[-32_765, 32_766, 0], [32_766, -32_767, 0], [0, 0, 1]]
  expect large.compose(large.inverse()) == identity()
  expect large.inverse().compose(large) == identity()
}

test "applying moves a point, and doesn't bring it back into the cell" {
  expect parse("x-y,-y,z+1/2").apply([0.125, 0.25, 0.75]) == [-0.125, -0.25, 1.25]
  expect parse("-x+1/3,-y+2/3,z").apply([0.0, 0.0, 0.0]) == [1.0 / 3.0, 2.0 / 3.0, 0.0]
}

test "one coordinate that's NaN or infinite spoils all three of the image's" {
  expect identity().apply([F64.nan(), 0.25, 0.5]).all(coordinate => coordinate.is_nan())
  [x, y, z] = identity().apply([0.25, F64.infinity(), 0.5])
  expect x.is_nan() and y == F64.infinity() and z.is_nan()
}

test "applying agrees with the model" (recipe: Recipe, x: i8, y: i8, z: i8) {
  operation = operation_of(recipe.model())
  plain = Model { ..recipe.model(), translation: operation.translation() }
  expected = plain.moved([x, y, z])
  moved = operation.apply([F64(x) / 24.0, F64(y) / 24.0, F64(z) / 24.0])
  for i in 0..3 { expect (24.0 * moved[i] - F64(expected[i])).abs() < 1e-6 }
}

// Real atoms aren't at twenty-fourths, and may be far outside the cell or very near its origin.
// These coordinates are whole numbers times a power of two, so that the model can turn them
// exactly.
test "applying is only off by rounding, at any scale" (recipe: Recipe, point: [i32; 3]) {
  operation = operation_of(recipe.model())
  plain = recipe.model()
  turned = Model { ..plain, translation: [0; 3] }.moved([point[0], point[1], point[2]])
  for exponent in -80..=20 {
    step = 2.0.powi(exponent)
    moved = operation.apply([F64(point[0]) * step, F64(point[1]) * step, F64(point[2]) * step])
    for i in 0..3 {
      exact = F64(turned[i]) * step
      shift = F64(plain.translation[i].floor_mod(24)) / 24.0
      expect (moved[i] - (exact + shift)).abs() <= 2.0 * F64.epsilon() * (exact.abs() + shift)
    }
  }
}

test "every matrix of -1, 0 and 1 is judged, inverted and composed as the model says" {
  other = Model { rotation: [[1, -1, 0], [1, 0, 0], [-1, 1, -1]], translation: [23, 7, 12] }
  var accepted = 0
  for n in 0..19_683 {
    var plain = Model { rotation: [[0; 3]; 3], translation: [n % 24, n / 24 % 24, 23] }
    for k in 0..9 { plain.rotation[k / 3][k % 3] = n / 3.pow(k) % 3 - 1 }
    operation = reduce(plain.rotation, plain.translation) catch :bad_determinant(_) { continue }
    accepted += 1
    expect_product(plain, other)
    expect_product(other, plain)
    expect operation.compose(operation.inverse()) == identity()
  }

  expect accepted == 6960  // The known count of those whose determinant is 1 or -1.
}

test "entries on both sides of the vector code's limit" {
  n = each(-8, -7, -6, -5, 5, 6, 7, 8)
  a = Model {
    rotation: [[n, n - n.sign(), n], [n.sign(), n.sign(), n], [0, 0, 1]],
    translation: [23, 23, 23],
  }

  b = Model { rotation: [[1, 0, 0], [n, 1, 0], [n, -n, -1]], translation: [23, 23, 23] }
  for left in [a, b] {
    for right in [a, b] { expect_product(left, right) }
    operation = operation_of(left)
    expect operation.inverse() == invert_large(operation)
  }
}

test "a shift is added after the rotation, and reduced" {
  operation = parse("-x+1/2,-y+23/24,z+1/24")
  expect operation.translated([12, 12, 0]) == parse("-x,-y+11/24,z+1/24")
  expect operation.translated([Int.min_value(), Int.max_value(), -2]).translation() == [4, 6, 23]
}

test "shifting is composing with a pure translation" (recipe: Recipe, shift: [Int; 3]) {
  operation = operation_of(recipe.model())
  expect operation.translated(shift) == reduce(unit, shift).compose(operation)
}
