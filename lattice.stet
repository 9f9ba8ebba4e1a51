// The centring vectors that each lattice letter stands for.

import ./matrix { Vector }

// These are in twenty-fourths of a cell edge. Their order numbers a centred group's operations.
const primitive: [Vector] = []
const a_face: [Vector] = [[0, 12, 12]]
const b_face: [Vector] = [[12, 0, 12]]
const c_face: [Vector] = [[12, 12, 0]]
const body: [Vector] = [[12, 12, 12]]
const rhombohedral: [Vector] = [[16, 8, 8], [8, 16, 16]]
const all_faces: [Vector] = [[0, 12, 12], [12, 0, 12], [12, 12, 0]]

// Returns none if the text is anything but one lattice letter.
pub fn centring_vectors(letter: Str) -> [Vector]? {
  claim if result is some(vectors) { are_inside_cell(vectors) and has_each_sum(vectors) }

  match letter {
    "P" | "p" => primitive
    "A" | "a" => a_face
    "B" | "b" => b_face
    "C" | "c" => c_face
    "I" | "i" => body
    "R" | "r" => rhombohedral
    "F" | "f" => all_faces
    else => none
  }
}

// Whether each vector is reduced, and isn't zero.
pub spec fn are_inside_cell(vectors: [Vector]) -> Bool {
  every v in vectors {
    v != [0, 0, 0] and every i in 0..3 { 0 <= v[i] < 24 }
  }
}

// Whether any two of the vectors add up to one of them or to nothing, ignoring whole cells.
pub spec fn has_each_sum(vectors: [Vector]) -> Bool {
  every u in vectors {
    every v in vectors {
      is_vector_sum(u, v, [0, 0, 0]) or any w in vectors { is_vector_sum(u, v, w) }
    }
  }
}

pub spec fn is_vector_sum(u: Vector, v: Vector, sum: Vector) -> Bool {
  every i in 0..3 { (u[i] + v[i]).floor_mod(24) == sum[i] }
}
