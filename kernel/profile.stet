// What one run of a program learned, for its next run to start with.
import ./meter { Measurement }
import ./speedup { Speedup, Table }

// The rates are a table's points.
pub type Profile { rates: List<Measurement>, has_stale_baseline: Bool }

Profile is Equal

internal fn Profile.new(table: Table) -> Profile {
  Profile { rates: table.rates(), has_stale_baseline: table.has_stale_baseline }
}

internal fn Profile.table(self) -> Table { Table.given(@rates, @has_stale_baseline) }

// The speedup table that a run starts with, in order of cores.
pub fn Profile.speedups(self) -> List<Speedup> { @table().speedups() }
