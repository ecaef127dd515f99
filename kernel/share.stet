// The cores that a program would have if there were no trials. Trials step from there, and are
// priced against it.

pub type PlannedShare {
  // What the plan gave the program when no trial was last open.
  full: Size = 0,
  // As much of that as it can use at present. A sleep or a lower limit cuts this, until it resumes.
  pub readonly usable: Size = 0,
  // The most that was usable before any cut since it last resumed.
  before_cut: Size = 0,
}

pub fn PlannedShare.new() -> PlannedShare { PlannedShare {} }

pub fn PlannedShare.set(edit self, cores: Size) { (@full, @usable) = (cores, cores) }

// Records that the program can use no more than this many.
pub fn PlannedShare.cut_to(edit self, most: Size) {
  if most < @usable { (@before_cut, @usable) = (max(@before_cut, @usable), most) }
}

// Records that the program has woken, or has more jobs again. Returns how many cores it had before,
// less any that it's to lend to the open trial.
pub fn PlannedShare.resume(edit self, limit: Size, lends_down_to: Size?) -> Int {
  @usable = max(@usable, min(@full, limit))
  loan = @full - (lends_down_to else @full)
  min(replace(edit @before_cut, 0), limit) - loan
}
