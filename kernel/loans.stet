// How trials take a program away from its planned share. It lends cores to a trial of its own of
// fewer, or to another's of more, and borrows them the other way around.

pub type Loans {
  // While a trial is open, the program stops workers at its safe points until it has just this
  // many. It's none if it lends nothing, and each trial sets it as it begins.
  pub lends_down_to: Size? = none,
  // Its workers on cores that a trial gave it, until the plan has let them stay or taken them back.
  pub readonly borrowed: Size = 0,
  // When the last of those started.
  pub readonly borrowed_at: Duration = 0s,
}

pub fn Loans.new() -> Loans { Loans {} }

pub spec fn Loans.lending(self, lends_down_to: Size?) -> Loans { Loans { ..self, lends_down_to } }

// Records that the program has started `count` workers on cores that a trial gave it. Only those
// `above_share` are borrowed.
pub fn Loans.borrow(edit self, count: Size, above_share: Size, now: Duration) {
  (@borrowed, @borrowed_at) = (min(@borrowed + count, above_share), now)
}

// Any others have stopped, or are the program's to keep.
pub fn Loans.cut_borrowed_to(edit self, most: Size) { @borrowed = min(@borrowed, most) }

pub fn Loans.give_back_one(edit self) {
  require @borrowed > 0

  @borrowed -= 1
}

// The program needn't give up any more workers for a trial's sake.
pub fn Loans.let_off(edit self) { (@lends_down_to, @borrowed) = (none, 0) }
