// A program's speedup table, and the estimates that are drawn from it.
import ./meter { Measurement }

// The speedup of one core. Speedups and gains are counted in thousandths of the program's speed
// there.
pub const one_core = 1000

// The most core counts that a table remembers.
pub const capacity = 8

// How far a profile's rates may be scaled. It's a factor of two, and some more for a batch's noise.
const widest_fit = 2.4

// What one more core adds to a program's speedup. It's negative if the core slows the program down.
pub type Gain = Int where -(1 << 56) <= it <= 1 << 56

// A measured speedup, in thousandths.
pub data Speedup { cores: Size, speedup: Int }

// The rate is useful work per second. Of two points, the one with the higher serial is newer.
type Point { cores: Size = 0, rate: F64 = 0.0, serial: Int = 0 }

// The first `size` points are in use, in order of their cores. The very first is the baseline, the
// rate on one core, which every speedup is relative to.
pub type Table {
  points: [Point; capacity] = [Point {}; capacity],
  size: Int where 0 <= it <= capacity = 0,
  serial: Int = 0,
  // The last measurement was far from what the table said.
  was_last_set_aside: Bool = false,
  // The count of the last measurement that was set aside, until that count is measured again.
  set_aside_on: Size? = none,
  // There's a sign that the program has changed since its baseline was measured.
  pub readonly is_baseline_in_doubt: Bool = false,
  fit: Fit? = none,
}

// The table was scaled by over a quarter to fit the rate on `cores`, and had this baseline before.
type Fit { cores: Size, baseline: F64 }

pub fn Table.new() -> Table { Table {} }

// A table of an earlier run's rates. They're older than any that this run measures.
pub fn Table.given(rates: [Measurement], is_baseline_in_doubt: Bool) -> Table {
  require rates.size <= capacity

  var table = Table { is_baseline_in_doubt }
  for it in rates { table.insert(Point { cores: it.workers, rate: it.rate }) }
  table
}

pub fn Table.has_baseline(self) -> Bool { @size > 0 }

pub fn Table.most_cores(self) -> Size { @points[..@size].last()?.cores else 0 }

pub fn Table.has_room_for(self, cores: Size) -> Bool {
  @size < capacity or @find(cores) is not none
}

pub fn Table.rates(self) -> List<Measurement> {
  @points[..@size].map(point => Measurement { workers: point.cores, rate: point.rate })
}

// Whether this is about the best rate that the table promises on up to this many cores.
pub fn Table.bears_out(self, cores: Size, rate: F64) -> Bool {
  not is_surprise(@best_rate(cores), rate)
}

pub fn Table.best_rate(self, cores: Size) -> F64 {
  @points[0].rate * @curve().best_speedup(cores) / F64(one_core)
}

// How many times as long a job takes at this rate on this many cores as it does at best. That's
// usually on one core, but a slow start may have spoiled the baseline.
pub fn Table.drag(self, cores: Size, rate: F64) -> F64 {
  var drag = 1.0
  for point in @points[..@size] {
    drag = max(drag, point.rate / F64(point.cores) * F64(cores) / rate)
  }

  drag
}

// A count of jobs is only as good as their length. If jobs of up to twice or half the length would
// explain this rate, or nothing but shorter jobs would, this scales every point to fit it and
// returns true. A program that has come to scale half or twice as well looks just the same, so a
// large step puts the baseline in doubt.
pub fn Table.fit_to(edit self, cores: Size, rate: F64) -> Bool {
  require @has_baseline()

  expected = @nearest_expected(cores, rate)
  is_near = max(rate, expected) <= min(rate, expected) * widest_fit
  is_only_shorter_jobs = rate > expected and is_superlinear(@points[0].rate, cores, rate)
  if not is_near and not is_only_shorter_jobs { return false }
  if cores > 1 and is_surprise(expected, rate) {
    (@is_baseline_in_doubt, @fit) = (true, Fit { cores, baseline: @points[0].rate })
  }

  for edit point in @points { point.rate *= rate / expected }
  true
}

pub fn Table.is_far_from(self, cores: Size, rate: F64) -> Bool {
  is_surprise(@nearest_expected(cores, rate), rate)
}

// Past the last point, the curve is only a guess, and fitting the table to it would store a gain
// that no run has measured. So any lower rate is as expected, unless it's a loss where much was
// promised.
fn Table.nearest_expected(self, cores: Size, rate: F64) -> F64 {
  if @find(cores) is some(at) { return @points[at].rate }
  promised = @best_rate(cores)
  if cores < @most_cores() { return promised }
  flat = @best_rate(@most_cores())
  min(if is_far_below(flat, promised) { max(rate, flat) } else { rate }, promised)
}

// If another count does far better than the fit says, it was the scaling that changed after all.
fn Table.check_fit(edit self, cores: Size, rate: F64) {
  fit = @fit else return
  if cores == 1 {
    @fit = none
  } else if cores != fit.cores and is_far_below(@best_rate(cores), rate) {
    if is_superlinear(fit.baseline, cores, rate) { return }
    self = @with_baseline(fit.baseline)
    @is_baseline_in_doubt = true
  }
}

// Stores a measurement, or returns false if it's of no use. That's so of any before the baseline,
// and of a baseline of zero, which nothing could be compared with.
//
// One that's far from the table's may be a fluke, so it's set aside too. A second in a row means
// that the program has changed, and then the table starts again from its baseline. So does a second
// in a row on one count, since a program with short phases is measured on others in between.
//
// The curve passes over a dip, which is fine for a count that the program is passing through. But
// if it `stays` there, it may never get to the points on either side, and find them out of date.
pub fn Table.record(edit self, cores: Size, rate: F64, stays: Bool = false) -> Bool {
  require cores >= 1, rate >= 0.0
  claim never allocates

  if (if cores == 1 { rate == 0.0 } else { not @has_baseline() }) { return false }
  @check_fit(cores, rate)
  if @differs(cores, rate, stays) {
    if not @follows_one_set_aside(cores) {
      (@was_last_set_aside, @set_aside_on) = (true, cores)
      return false
    }

    @size = if cores == 1 { 0 } else { 1 }
    (@is_baseline_in_doubt, @set_aside_on, @fit) = (true, none, none)
  }

  if is_superlinear(@points[0].rate, cores, rate) { @is_baseline_in_doubt = true }
  if cores == 1 { @is_baseline_in_doubt = false }

  @was_last_set_aside = false
  if @set_aside_on == cores { @set_aside_on = none }
  @serial += 1
  if @find(cores) is some(at) {
    // Averaging damps the noise, and halves an old error with each measurement.
    @points[at] = Point { cores, rate: (@points[at].rate + rate) / 2.0, serial: @serial }
  } else {
    if @size == capacity { @forget_oldest() }
    @insert(Point { cores, rate, serial: @serial })
  }

  true
}

// Whether `record` would clear the table.
pub fn Table.is_cleared_by(self, cores: Size, rate: F64, stays: Bool) -> Bool {
  @follows_one_set_aside(cores) and @differs(cores, rate, stays)
}

fn Table.follows_one_set_aside(self, cores: Size) -> Bool {
  @was_last_set_aside or @set_aside_on == cores
}

fn Table.differs(self, cores: Size, rate: F64, stays: Bool) -> Bool {
  has_changed = @find(cores) is some(at) and is_surprise(@points[at].rate, rate)
  has_changed or (stays and @is_deep_dip(cores, rate))
}

// Whether this count has a point that was measured in this run, and not just given to it.
pub fn Table.has_measured(self, cores: Size) -> Bool {
  @find(cores) is some(at) and @points[at].serial > 0
}

// A table of just this run's points, with another baseline.
pub fn Table.with_baseline(self, rate: F64) -> Table {
  var table = Table { serial: @serial + 1 }
  table.insert(Point { cores: 1, rate, serial: table.serial })
  for point in @points[1..@size] {
    if point.serial > 0 or point.cores == @fit?.cores { table.insert(point) }
  }

  table
}

// The table of a program that has stalled, which is its baseline and no work on any more cores.
pub fn Table.stalled(self) -> Table {
  var table = Table { points: @points, size: min(@size, 1) }
  _ = table.record(2, 0.0)
  table
}

// The count beyond which this measurement shows the program to gain nothing, if there is one.
// That's the table's peak, if it has seen past that. But a gain that needs more cores is no reason
// to keep these, if they're no faster than one.
pub fn Table.enough_cores(self, cores: Size, rate: F64) -> Int? {
  peak = @curve().peak()
  if cores <= peak and @in_thousandths(rate) <= one_core { return 1 }
  fastest = try @find(peak)
  if cores <= peak or @in_thousandths(rate - @points[fastest].rate) <= 0 { peak } else { none }
}

fn is_surprise(known: F64, measured: F64) -> Bool {
  is_far_below(min(known, measured), max(known, measured))
}

fn is_far_below(rate: F64, other: F64) -> Bool { rate < 0.75 * other }

// A speedup that's far above the number of cores is a sign that the baseline is wrong.
fn is_superlinear(baseline: F64, cores: Size, rate: F64) -> Bool {
  is_far_below(F64(cores) * baseline, rate)
}

// Whether the rate is far below the line between a point with fewer cores and one with more.
fn Table.is_deep_dip(self, cores: Size, rate: F64) -> Bool {
  for from, left in @points[..@size] {
    for to in from + 1..@size {
      if not (left.cores < cores < @points[to].cores) { continue }
      if is_far_below(rate, left.rate + @slope(from, to) * F64(cores - left.cores)) { return true }
    }
  }

  false
}

fn Table.find(self, cores: Size) -> Int? {
  @points[..@size].find_where(point => point.cores == cores)
}

fn Table.insert(edit self, point: Point) {
  var at: Int = @size
  while at > 0 and @points[at - 1].cores > point.cores {
    @points[at] = @points[at - 1]
    at -= 1
  }

  @points[at] = point
  @size += 1
}

// The baseline is never the one that's forgotten. Nor is the fastest, since trials step from there.
fn Table.forget_oldest(edit self) {
  fastest = @points.find_max_by(point => point.rate)
  var oldest = if fastest == 1 { 2 } else { 1 }
  for at in 2..@size {
    if at != fastest and @points[at].serial < @points[oldest].serial { oldest = at }
  }

  for at in oldest + 1..@size { @points[at - 1] = @points[at] }
  @size -= 1
}

// Forgets the points that have more cores than this one and are slower. Nothing else would send the
// program back to such a count, so a point that was measured during a stall would stay for good.
pub fn Table.forget_slower_beyond(edit self, cores: Size) {
  claim never allocates

  from = @find(cores) else return
  var kept = from + 1
  for at in from + 1..@size {
    if @points[at].rate < @points[from].rate { continue }
    @points[kept] = @points[at]
    kept += 1
  }

  @size = kept
}

pub fn Table.speedups(self) -> List<Speedup> {
  @points[..@size].map(point => Speedup {
    cores: point.cores,
    speedup: @in_thousandths(point.rate),
  })
}

// Converts a rate to thousandths of the baseline. One that's too large to count is the largest.
fn Table.in_thousandths(self, rate: F64) -> Gain {
  (rate / @points[0].rate * F64(one_core)).round().to_int_clamped(-(1 << 56), 1 << 56)
}

// Each core up to number `last` adds `gain`, unless an earlier segment covers it.
type Segment { last: Int = 0, gain: Gain = 0 }

// Estimates the gain of each core. No core gains more than the one before it, so handing cores out
// one at a time to the highest bidder finds the best split.
pub type Curve { segments: [Segment; capacity] = [Segment {}; capacity] }

// The curve of a program that nothing is known about. No core is expected to help it.
pub fn Curve.new() -> Curve { Curve {} }

// The curve is the table's upper envelope: straight lines between its points, passing over any dip.
// So one noisy point, or a program that only gains from cores in pairs, doesn't hide what lies
// further on. The last line is extended to twice the largest count that was measured.
pub fn Table.curve(self) -> Curve {
  claim never allocates

  var curve = Curve {}
  if not @has_baseline() { return curve }

  // With only a baseline, the second core is taken to be as good as the first.
  curve.segments[0].gain = one_core
  var corner = 0, count = 0
  while corner < @size - 1 {
    var next = corner + 1
    for at in corner + 2..@size {
      if @slope(corner, at) >= @slope(corner, next) { next = at }
    }

    gain = @in_thousandths(@slope(corner, next))
    curve.segments[count] = Segment { last: @points[next].cores, gain }
    corner = next
    count += 1
  }

  curve.segments[max(count - 1, 0)].last = 2 * @points[corner].cores
  curve
}

// The share of its speed that a program would lose by going down from `cores` to `fewer`. The curve
// passes over a dip, but a program that's held in one doesn't.
pub fn Table.slowdown(self, cores: Size, fewer: Size) -> F64 {
  curve = @curve()
  speedup = if @find(fewer) is some(at) and @is_deep_dip(fewer, @points[at].rate) {
    F64(@in_thousandths(@points[at].rate))
  } else {
    curve.best_speedup(fewer)
  }

  1.0 - speedup / curve.best_speedup(cores)
}

// The share of its speed that a program with `cores` would lose by having one more. The curve
// passes over a dip, and so would spread a sudden fall over all the cores up to the table's last.
pub fn Table.harm(self, cores: Size) -> F64 {
  require cores >= 1

  curve = @curve()
  next = @points[..@size].find_where(point => point.cores > cores)
  gain = if next is some(at) { @in_thousandths(@slope(at - 1, at)) } else { 0 }
  F64(max(-min(gain, curve.gain(cores)), 0)) / curve.best_speedup(cores)
}

fn Table.slope(self, from: Int, to: Int) -> F64 {
  (@points[to].rate - @points[from].rate) / F64(@points[to].cores - @points[from].cores)
}

// What a program that has `cores` would gain from one more. Beyond the curve's reach, no core is
// expected to help.
pub fn Curve.gain(self, cores: Int) -> Gain {
  var lowest: Gain = 0
  for segment in @segments {
    if cores < segment.last { return segment.gain }
    lowest = min(lowest, segment.gain)
  }

  lowest
}

// Whether a program with this many cores has stopped gaining. So little could be just noise.
pub fn Curve.is_flat_after(self, cores: Int) -> Bool { @gain(cores) <= one_core / 20 }

// The most cores that the program is expected to gain from.
pub fn Curve.peak(self) -> Int {
  @segments.last_where(segment => segment.gain > 0)?.last else 1
}

// The highest speedup on up to this many cores.
fn Curve.best_speedup(self, cores: Size) -> F64 {
  var speedup = F64(one_core), from = 1
  for segment in @segments {
    if segment.gain <= 0 or from >= cores { break }
    speedup += F64(segment.gain) * F64(min(segment.last, cores) - from)
    from = segment.last
  }

  speedup
}
