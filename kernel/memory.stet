// Chooses what a program's profile keeps of its run.
//
// It has a table of its own. The one that gains are read off has to follow the program through
// every stall and phase, and this one is for the start of the next run.
import ./meter { Measurement }
import ./profile { Profile }
import ./speedup { Table }

pub type Memory {
  table: Table = Table.new(),
  // The most workers that this run has been measured on.
  most_workers: Size = 0,
}

pub fn Memory.new(given: Profile?) -> Memory { Memory { table: given?.table() else Table.new() } }

pub fn Memory.profile(self) -> Profile? {
  if @table.has_baseline() { Profile.new(@table) } else { none }
}

// The program `stays` on this many workers if that's its planned share.
pub fn Memory.record(edit self, measured: Measurement, stays: Bool, is_at_limit: Bool) {
  Measurement { workers, rate } = measured
  @most_workers = max(@most_workers, workers)
  if is_at_limit and @would_crowd(workers, rate) { return }
  _ = @table.record(workers, rate, stays)
}

// A program that's running out of jobs passes every count, and those would push out the points that
// its next run needs. So only powers of two are kept, as on the way up, and only if there's room.
fn Memory.would_crowd(self, workers: Size, rate: F64) -> Bool {
  has_room = @table.has_room_for(workers)
  if workers < @most_workers { return not has_room or not workers.is_power_of_two() }
  not has_room and workers < @table.most_cores() and @table.bears_out(workers, rate)
}

pub fn Memory.forget_slower_beyond(edit self, cores: Size) { @table.forget_slower_beyond(cores) }
