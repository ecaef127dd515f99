fn table_of(points: [(Int, F64)]) -> Table {
  var table = Table.new()
  for (cores, rate) in points { _ = table.record(cores, rate) }
  table
}

// The gains of the second core, the third and so on.
fn gains(table: Table, count: Size) -> List<Int> {
  List.filled_by(count, i => table.curve().gain(i + 1))
}

test "nothing is known until there's a baseline" {
  var table = Table.new()
  expect not table.record(4, 400.0) and not table.record(1, 0.0)
  expect gains(table, 2) == [0, 0]
  expect table.record(1, 100.0)
  expect gains(table, 2) == [1000, 0]
}

test "gains lie on lines between the points, and reach twice as far" {
  table = table_of([(1, 100.0), (4, 290.0), (2, 190.0)])
  expect gains(table, 8) == [900, 500, 500, 500, 500, 500, 500, 0]
  expect table.speedups().map(it => (it.cores, it.speedup)) == [(1, 1000), (2, 1900), (4, 2900)]
}

test "a dip doesn't hide the gain beyond it" {
  expect gains(table_of([(1, 100.0), (2, 90.0), (4, 340.0)]), 3) == [800, 800, 800]
}

test "cores past the peak have a negative gain, however many there are" {
  table = table_of([(1, 100.0), (2, 180.0), (3, 150.0)])
  expect gains(table, 7) == [800, -300, -300, -300, -300, -300, -300]
}

test "a repeated measurement is averaged" {
  expect gains(table_of([(1, 100.0), (2, 180.0), (2, 160.0)]), 1) == [700]
}

test "a full table forgets its oldest point, but not its baseline" {
  var table = Table.new()
  for cores in [1, 2, 3, 4, 5, 6, 7, 8, 2, 9] { _ = table.record(cores, F64(cores)) }
  expect table.speedups().map(it => it.cores) == [1, 2, 4, 5, 6, 7, 8, 9]
}

// The plain definition of the envelope's slope after `cores`: from each point at or before it, take
// the steepest line to a point beyond it, and then take the least steep of those.
fn plain_gain(table: Table, cores: Int) -> Int? {
  points = table.points[..table.size]
  slopes = points.filter(from => from.cores <= cores).filter_map(from => {
    points
      .filter(to => to.cores > cores)
      .map(to => {
        slope = (to.rate - from.rate) / F64(to.cores - from.cores)
        (slope / points[0].rate * 1000.0).round().to_int() else panic("the rates are small")
      })
      .max()
  })

  slopes.min()
}

type FewCores = Int where 1 <= it <= 20

test "the curve is the envelope, and its gains never rise" (measured: List<(FewCores, u8)>) {
  var table = table_of([(1, 50.0)])
  for (cores, rate) in measured { _ = table.record(cores, F64(rate)) }
  curve = table.curve()
  for cores in 1..45 {
    expect curve.gain(cores + 1) <= curve.gain(cores)
    if plain_gain(table, cores) is some(gain) { expect curve.gain(cores) == gain }
  }
}

test "one surprise is set aside, and two in a row clear all but the baseline" {
  var table = table_of([(1, 100.0), (2, 200.0), (4, 400.0)])
  expect not table.record(4, 130.0) and table.record(4, 400.0)
  expect not table.record(4, 130.0) and gains(table, 3) == [1000, 1000, 1000]
  expect table.record(4, 130.0) and gains(table, 3) == [100, 100, 100]
}

test "two surprises in a row on one count clear the table, whatever is measured in between" {
  var table = table_of([(1, 100.0), (2, 200.0), (4, 400.0)])
  expect not table.record(4, 130.0) and table.record(1, 100.0)
  if each(true, false) {
    expect table.record(4, 130.0) and gains(table, 3) == [100, 100, 100]
  } else {
    expect not table.record(2, 100.0)
  }
}

test "a baseline that has changed clears the whole table" {
  table = table_of([(1, 100.0), (2, 150.0), (1, 10.0), (1, 10.0)])
  expect table.speedups() == [Speedup { cores: 1, speedup: 1000 }]
}

test "a full table keeps its fastest point, however old" {
  var table = table_of([(1, 1.0), (2, 9.0)])
  for cores in 3..=9 { _ = table.record(cores, 2.0) }
  expect table.speedups().map(it => it.cores) == [1, 2, 4, 5, 6, 7, 8, 9]
}

test "a change, or a speedup far above the cores, puts the baseline in doubt until it's measured" {
  expect not table_of([(1, 100.0), (2, 250.0), (2, 100.0)]).is_baseline_in_doubt
  var table = table_of([(1, 100.0), (2, 200.0), (2, 100.0), (2, 100.0), (4, 100.0)])
  expect table.is_baseline_in_doubt and table.record(1, 100.0) and not table.is_baseline_in_doubt
  expect table_of([(1, 100.0), (2, 300.0)]).is_baseline_in_doubt
}

test "a curve says where it peaks, and what fewer cores or one more would cost" {
  table = table_of([(1, 100.0), (2, 200.0), (4, 400.0), (8, 200.0)])
  curve = table.curve()
  expect curve.peak() == 4 and Curve.new().peak() == 1
  expect table.slowdown(4, 3) == 0.25 and table.slowdown(8, 4) == 0.0
  expect table.slowdown(8, 1) == 0.75
  expect table.harm(3) == 0.0 and table.harm(4) == 0.125
}

test "going down into a deep dip costs what was measured there" {
  expect table_of([(1, 100.0), (4, 400.0), (7, 400.0), (8, 800.0)]).slowdown(8, 7) == 0.5
}

test "the harm of a cliff isn't spread over the cores beyond it" {
  expect table_of([(1, 100.0), (4, 400.0), (5, 100.0), (16, 100.0)]).harm(4) == 0.75
}

test "a deep dip clears the table only if the program stays in it" {
  var table = table_of([(1, 100.0), (2, 200.0), (8, 800.0)])
  expect table.record(7, 530.0, stays: true) and table.record(6, 100.0)
  expect gains(table, 7).all(gain => gain == 1000)
  expect not table.record(6, 100.0, stays: true) and table.record(6, 100.0, stays: true)
  expect table.speedups().map(it => (it.cores, it.speedup)) == [(1, 1000), (6, 1000)]
}

test "a table is scaled to fit a rate that twice the jobs' length explains, or any shorter one" {
  (rate, fits) = each((400.0, true), (1600.0, true), (300.0, false), (9000.0, true))
  var table = table_of([(1, 100.0), (4, 400.0), (8, 800.0)])
  expect table.fit_to(8, rate) == fits and table.is_baseline_in_doubt == fits
  expect table.rates()[0].rate == (if fits { rate / 8.0 } else { 100.0 })
  expect gains(table, 7).all(gain => gain == 1000)
}

test "a table isn't scaled to fit a far better rate that scaling could explain" {
  var table = table_of([(1, 100.0), (8, 200.0)])
  expect not table.fit_to(8, 800.0) and table.fit_to(8, 400.0)
}

test "a fit makes up no gain past the table's last point" {
  (rate, speedup) = each((300.0, 4000), (500.0, 5000), (1600.0, 8000))
  var table = table_of([(1, 100.0), (4, 400.0)])
  expect table.fit_to(8, rate) and table.record(8, rate)
  expect table.speedups().last() == Speedup { cores: 8, speedup }
}

test "a loss past the last point is taken as it's measured, if little was promised there" {
  var table = table_of([(1, 100.0), (2, 104.0)])
  expect table.fit_to(4, 77.0) and table.record(4, 77.0)
  expect table.speedups().last() == Speedup { cores: 4, speedup: 770 }
}

test "a fit is undone if another count does far better than it says" {
  var table = Table.given(table_of([(1, 100.0), (2, 200.0), (8, 800.0)]).rates(), false)
  expect table.fit_to(8, 400.0) and table.record(8, 400.0) and table.record(6, 390.0)
  expect table.speedups().last()?.speedup == 8000
  expect table.record(4, 380.0) and table.is_baseline_in_doubt
  expect table.speedups().map(it => (it.cores, it.speedup))
    == [(1, 1000), (4, 3800), (6, 3900), (8, 4000)]
}

test "cores are no use beyond a peak that a measurement bears out, or if one core is as fast" {
  table = table_of([(1, 100.0), (2, 200.0), (4, 400.0), (8, 400.0)])
  expect table.enough_cores(6, 400.0) == 4 and table.enough_cores(2, 200.0) == 4
  expect table.enough_cores(6, 401.0) is none and table.enough_cores(6, 100.0) == 4
  expect table.enough_cores(4, 100.0) == 1
  expect table_of([(1, 100.0), (8, 101.0)]).enough_cores(8, 101.0) is none
}
