// What one run of a program learned, for its next run to start with.
import ./jobs { JobMeter, in_time }
import ./meter { Measurement }
import ./speedup { Speedup, Table }

pub type Profile {
  // A table's points.
  rates: List<Measurement>,
  has_stale_baseline: Bool,
  // If the program counts whole jobs, how long its first ones take on one core.
  internal readonly first_job: Duration?,
}

Profile is Equal

internal fn Profile.new(table: Table, first_job: Duration?) -> Profile {
  Profile { rates: table.rates(), has_stale_baseline: table.has_stale_baseline, first_job }
}

internal fn Profile.table(self) -> Table { Table.given(@rates, @has_stale_baseline) }

// Jobs take longer side by side, so this allows for the most cores that the program may start on.
internal fn Profile.job_meter(self, total: Size) -> JobMeter {
  job = @first_job else return JobMeter.new()
  table = @table()
  cores = min(table.curve().peak(), total)
  JobMeter.expecting(in_time(job.float_seconds() * table.drag(cores, table.best_rate(cores))))
}

// The speedup table that a run starts with, in order of cores.
pub fn Profile.speedups(self) -> List<Speedup> { @table().speedups() }
