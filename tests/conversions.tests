// Converts between the package's operations and the plain model's. These aren't with the model,
// since that calls none of the package's code.
import seitz { Operation }
import ./operation_model { Model }

pub fn model_of(operation: Operation) -> Model {
  Model { rotation: operation.rotation(), translation: operation.translation() }
}

pub fn models_of(operations: [Operation]) -> List<Model> { operations.map(model_of) }

pub fn operation_of(plain: Model) -> Operation { seitz.reduce(plain.rotation, plain.translation) }
