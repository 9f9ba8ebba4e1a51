import ./groups { max_order }
import ./matrix { max_entry }
import ./sites { max_tolerance, min_tolerance }

// Why an operation was refused. `at` counts bytes from the start of the text, starting at 0.
pub type Problem =
  | bad_syntax(at: Size)
  | bad_translation(at: Size)
  | number_too_large(at: Size)
  | bad_determinant(Int)
  | too_large

pub Problem is Shown {
  fn text(self) -> Text {
    match self {
      :bad_syntax(at) => "expected an operation like x-y,-y,z+1/2, but it goes wrong at byte {at}"
      :bad_translation(at) => "the number at byte {at} isn't a multiple of 1/24"
      :number_too_large(at) => "the number at byte {at} is too large for 64 bits"
      :bad_determinant(found) => "the matrix's determinant is {found}, and must be 1 or -1"
      :too_large => "the matrix or its inverse has an entry beyond ±{max_entry}"
    }
  }
}

// Why a group was refused. Positions in a list start at 0, and `not_closed` means that doing the
// operation at j and then the one at i isn't in the list. The last two are only for a list that's
// given with a lattice letter, and mean what they do for centring.
pub type GroupProblem =
  | empty
  | too_many
  | product_too_large
  | repeated(at: Size)
  | not_closed(i: Size, j: Size)
  | unknown_letter
  | centred_otherwise

pub GroupProblem is Shown {
  fn text(self) -> Text {
    match self {
      :empty => "the list has no operations"
      :too_many => "there are more than {max_order} operations"
      :product_too_large => "a product's matrix or its inverse has an entry beyond ±{max_entry}"
      :repeated(at) => "the operation at position {at} repeats an earlier one"
      :not_closed(i, j) => "doing the operation at position {j} and then {i} isn't in the list"
      :unknown_letter => CentringProblem.unknown_letter.text()
      :centred_otherwise => CentringProblem.centred_otherwise.text()
    }
  }
}

// Why a group wasn't centred. `not_closed` means that the letter doesn't suit the group's
// rotations, so the result would lack some of its products. `centred_otherwise` means that the
// letter would add operations to a group that has a pure translation other than its own vectors.
pub type CentringProblem = unknown_letter | too_many | not_closed | centred_otherwise

pub CentringProblem is Shown {
  fn text(self) -> Text {
    match self {
      :unknown_letter => "the lattice letter must be one of P, A, B, C, I, R and F"
      :too_many => "the centred group would have more than {max_order} operations"
      :not_closed => "the lattice letter doesn't suit the group, so the result wouldn't be closed"
      :centred_otherwise => "the group is already centred otherwise than by the lattice letter"
    }
  }
}

// Why an atom wasn't expanded. `too_coarse` means that its site symmetry would have a pure
// translation, which would merge sites that are nowhere near each other.
pub type AtomProblem = bad_point | bad_tolerance | too_coarse

pub AtomProblem is Shown {
  fn text(self) -> Text {
    match self {
      :bad_point => "the point has a coordinate that's NaN or infinite"
      :bad_tolerance => "the tolerance must be from {min_tolerance.to_fixed(6)} to {max_tolerance}"
      :too_coarse => "the tolerance is too coarse for this atom, and would merge different sites"
    }
  }
}
