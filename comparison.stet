// Runs the same programs under the measuring allocator and under an equal split, and shows the two
// side by side.

pub module

import unicode

import ./corescale { Settings }
import ./simulation { Machine, Outcome, Run, TooLong }
import ./workload { Program }

pub data Comparison {
  measured: Run,
  equal_split: Run,
  // The measured run again, with each program's profile from the first, if that was asked for.
  second_run: Run? = none,
}

// Each run has its own policy, whatever the machine's settings say. All else is the same in each.
pub fn compare(machine: Machine, programs: [Program], with_second_run: Bool = false) -> Comparison
    fails TooLong {
  measured = Machine { ..machine, settings: Settings { ..machine.settings, policy: :measured } }
  equal = Machine { ..machine, settings: Settings { ..machine.settings, policy: :equal_split } }
  var result = Comparison {
    measured: simulation.run(measured, programs),
    equal_split: simulation.run(equal, programs),
  }

  if with_second_run {
    var again = copy programs
    for pid, edit program in again { program.profile = result.measured.outcomes[pid].profile }
    result.second_run = simulation.run(measured, again)
  }

  result
}

type Titled { title: Str, run: read Run }

// The equal split is last.
fn Comparison.runs(self) -> List<Titled> {
  equal = Titled { title: "equal split", run: @equal_split }
  if @second_run is some(second) {
    [
      Titled { title: "first run", run: @measured },
      Titled { title: "second run", run: second },
      equal,
    ]
  } else {
    [Titled { title: "measured", run: @measured }, equal]
  }
}

// A table of each program's time from arrival to finish, their mean, and when the last one
// finished. The change is from the equal split to the last measured run.
pub fn Comparison.times_text(self) -> Text {
  runs = @runs()
  var heading: List<Text> = [""]
  for it in runs { heading.push(it.title) }
  heading.push("change")
  var rows: List<List<Text>> = [heading]
  for pid, outcome in @measured.outcomes {
    rows.push(row(outcome.name, runs.map(it => it.run.outcomes[pid].turnaround())))
  }

  rows.push(row("mean", runs.map(it => it.run.mean_turnaround())))
  rows.push(row("all done", runs.map(it => it.run.finished())))
  unicode.format_table(rows, [:left, :right, :right, :right, :right])
}

fn row(name: Str, times: [Duration]) -> List<Text> {
  var cells: List<Text> = [name]
  for time in times { cells.push(seconds(time)) }
  cells.push(change(times[times.size - 2], times[times.size - 1]))
  cells
}

fn seconds(time: Duration) -> Text { "{time.float_seconds().to_fixed(3)}s" }

fn change(measured: Duration, equal: Duration) -> Text {
  if equal == 0s { return "" }
  percent = (measured - equal).abs().float_seconds() / equal.float_seconds() * 100.0
  "{if measured < equal { "-" } else { "+" }}{percent.to_fixed(1)}%"
}

// Charts each program's cores over time, in each run and on one scale. A full bar is the whole
// machine, and a column shows the mean for its slice of time.
pub fn Comparison.chart_text(self, columns: Int = 64) -> Text {
  require columns >= 1

  runs = @runs()
  end = runs.map(it => it.run.finished()).max() else 0s
  var rows = List<List<Text>>()
  for titled in runs {
    Titled { title, run } = titled
    rows.push([title, "0s" + seconds(end).pad_start(max(columns - 2, 0))])
    for outcome in run.outcomes {
      rows.push(["  {outcome.name}", bars(outcome, run.cores, end, columns)])
    }
  }

  unicode.format_table(rows, [])
}

const bar_heights: [Char; 9] = ['·', '▁', '▂', '▃', '▄', '▅', '▆', '▇', '█']

// Any core at all shows as at least the lowest bar.
fn bars(outcome: Outcome, cores: Int, end: Duration, columns: Int) -> Text {
  var line = "", from = 0s
  for column in 1..=columns {
    micros = end.micros().mul_div(column, columns, :floor) else panic("it's no later than the end")
    to = micros * 1us
    eighths = outcome.mean_cores(from, to) / F64(cores) * 8.0
    line.push_char(
      bar_heights[if eighths == 0.0 { 0 } else { eighths.round().to_int_clamped(1, 8) }]
    )
    from = to
  }

  line
}
