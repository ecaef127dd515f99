// A program's floor, and how much of it holds.

// How many of its cores a program keeps, once it has them, unless it gains nothing from them.
pub type Floor = Int where 1 <= it <= 1 << 56

pub type FloorState {
  // The floor that the program was admitted with.
  pub readonly given: Floor,
  // The part of that which holds. Any other cores move as if there were no floor.
  pub readonly held: Floor,
  // The part that the last measurement showed a use for.
  last_useful: Floor,
}
  claim @held <= @given and @last_useful <= @given

pub fn FloorState.new(given: Floor) -> FloorState {
  FloorState { given, held: given, last_useful: given }
}

// Takes in a measurement that shows a use for this many cores. It takes two in a row to lower the
// floor, since one may be a fluke, and just one to bring it back.
pub fn FloorState.review(edit self, useful_cores: Floor) {
  useful = min(useful_cores, @given)
  (@held, @last_useful) = (max(@last_useful, useful), useful)
}
