// A slow, plain model of the arithmetic, which calls none of the package's code. An operation is
// just what it does to points, whose coordinates are in twenty-fourths.

pub data Model { rotation: [[Int; 3]; 3], translation: [Int; 3] }

pub fn Model.moved(self, point: [Int; 3]) -> [Int; 3] {
  var moved = @translation
  for i in 0..3 {
    for j in 0..3 { moved[i] += @rotation[i][j] * point[j] }
  }

  moved
}

// Finds the product by watching where the origin and the three axes end up.
pub fn Model.after(self, first: Model) -> Model {
  origin = @moved(first.moved([0, 0, 0]))
  var product = Model { rotation: [[0; 3]; 3], translation: [0; 3] }
  for j in 0..3 {
    var axis = [0; 3]
    axis[j] = 1
    tip = @moved(first.moved(axis))
    for i in 0..3 { product.rotation[i][j] = tip[i] - origin[i] }
    product.translation[j] = (origin[j] % 24 + 24) % 24
  }

  product
}

pub type Axis = Int where 0 <= it < 3
pub type Factor = Int where -4 <= it <= 4

// Every integer matrix whose determinant is 1 or -1 can be made by these changes to its rows.
pub type Step = swap(Axis, Axis) | negate(Axis) | add(Axis, Axis, Factor) | add_many(Axis, Axis, i8)

pub data Recipe { steps: List<Step>, translation: [i16; 3] }

// Follows the steps for as long as the matrix and its inverse both fit in an operation.
pub fn Recipe.model(self) -> Model {
  var m = [[1, 0, 0], [0, 1, 0], [0, 0, 1]]
  for step in @steps {
    var next = m
    match step {
      :swap(i, j) => next.swap(i, j)
      :negate(i) => for k in 0..3 { next[i][k] = -m[i][k] }
      :add(i, j, factor) => if i != j {
        for k in 0..3 { next[i][k] += factor * m[j][k] }
      }
      :add_many(i, j, factor) => if i != j {
        for k in 0..3 { next[i][k] += Int(factor) * m[j][k] }
      }
    }

    if not is_storable(next) { break }
    m = next
  }

  Model { rotation: m, translation: [@translation[0], @translation[1], @translation[2]] }
}

// The entries of the inverse are the 2 by 2 minors, apart from order and sign.
pub fn is_storable(m: [[Int; 3]; 3]) -> Bool {
  pairs = [(0, 1), (0, 2), (1, 2)]
  m.all(row => row.all(entry => entry.abs() <= 32_767))
    and pairs.all(
      ((a, b)) => pairs.all(((c, d)) => (m[a][c] * m[b][d] - m[a][d] * m[b][c]).abs() <= 32_767)
    )
}
