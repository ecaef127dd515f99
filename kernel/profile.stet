// What one run of a program learned, for its next run to start with.
import codec
import crc

import ./batch { in_time }
import ./meter { Measurement }
import ./speedup { Speedup, Table, capacity }

pub type Profile {
  // A table's points.
  rates: List<Measurement>,
  is_baseline_in_doubt: Bool,
  // If the program counts whole jobs, how long its first ones take on one core.
  internal readonly first_job: Duration?,
}

Profile is Equal

internal fn Profile.new(table: Table, first_job: Duration?) -> Profile {
  Profile { rates: table.rates(), is_baseline_in_doubt: table.is_baseline_in_doubt, first_job }
}

internal fn Profile.table(self) -> Table { Table.given(@rates, @is_baseline_in_doubt) }

// How long the first jobs can be expected to take, if the program counts whole ones. They take
// longer side by side, so this allows for the most cores that it may start on.
internal fn Profile.expected_job(self, total: Size) -> Duration? {
  job = try @first_job
  table = @table()
  cores = min(table.curve().peak(), total)
  in_time(job.float_seconds() * table.drag(cores, table.best_rate(cores)))
}

// The speedup table that a run starts with, in order of cores.
pub fn Profile.speedups(self) -> List<Speedup> { @table().speedups() }

pub type BadProfile = not_a_profile | cut_short | damaged

BadProfile is Shown {
  fn text(self) -> Text {
    match self {
      :not_a_profile => "the text isn't a profile that this version can read"
      :cut_short => "the profile is cut short"
      :damaged => "the profile is damaged"
    }
  }
}

// A line is this tag and then base64, of big-endian numbers. They're a byte for whether the
// baseline is in doubt, the first job in microseconds, each point's cores and rate, and a CRC-32 of
// all that. Points that aren't in use are zeros, so every line is as long as every other.
const tag = "corescale-profile-1:"
const body_size = 1 + 8 + capacity * 16
const line_size = tag.size + (body_size + 4) / 3 * 4
const no_job = u64.max_value()

// One line of text, with no newline, which `Profile.parse` reads back exactly.
pub fn Profile.line(self) -> Text {
  var bytes: List<u8> = [u8(Int(@is_baseline_in_doubt))]
  bytes.put_be64(@first_job.map(it => u64(it.micros())) else no_job)
  for it in @rates {
    bytes.put_be64(u64(it.workers))
    bytes.put_be64(it.rate.bits())
  }

  bytes.grow_to(body_size, 0)
  bytes.put_be32(crc.crc32(0, bytes))
  tag + codec.base64(bytes)
}

// Whitespace around the line is ignored.
pub fn Profile.parse(text: Str) -> Profile fails BadProfile {
  line = text.trim()
  if not line.starts_with(tag) { fail BadProfile.not_a_profile }
  if line.size < line_size { fail BadProfile.cut_short }
  bytes = codec.from_base64(line[tag.size..]) else fail BadProfile.damaged
  profile = decode(bytes) else fail BadProfile.damaged

  // This checks the CRC, the size and the zeros.
  if profile.line() != line { fail BadProfile.damaged }
  profile
}

// Anyone can make a CRC, so this only lets through what a table can hold: a baseline and then ever
// more cores, each with a rate that reports could give. Those are from about 1e-12 to 1e23.
fn decode(bytes: [u8]) -> Profile? {
  var rates = List<Measurement>()
  for at in 9..body_size by 16 {
    workers = try Size.of(try bytes.be64(at))
    rate = F64.from_bits(try bytes.be64(at + 8))
    if workers == 0 { break }
    if workers <= (rates.last()?.workers else 0) or not (1e-30 <= rate <= 1e30) { return none }

    rates.push(Measurement { workers, rate })
  }

  if rates.first()?.workers != 1 { return none }
  micros = try bytes.be64(1)
  first_job: Duration? = if micros == no_job {
    none
  } else {
    try Duration.checked_from_micros(try Int.of(micros))
  }

  Profile { rates, is_baseline_in_doubt: bytes[0] == 1, first_job }
}
