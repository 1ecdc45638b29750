// Unwraps values, for the scripts here and for the tests.

import watermarks { Ref, Value }

pub fn object_in(value: Value) -> Ref {
  :object(object) = value else panic("expected an object")
  object
}

pub fn number_in(value: Value) -> Int {
  :number(number) = value else panic("expected a number")
  number
}
