// Runs the same programs under the measuring allocator and under an equal split, and shows the two
// side by side.

pub module

import unicode

import ./corescale { Settings }
import ./simulation { Machine, Outcome, Run, TooLong }
import ./workload { Program }

pub data Comparison { measured: Run, equal_split: Run }

// Each run has its own policy, whatever the machine's settings say. All else is the same in both.
pub fn compare(machine: Machine, programs: [Program]) -> Comparison fails TooLong {
  measured = Machine { ..machine, settings: Settings { ..machine.settings, policy: :measured } }
  equal = Machine { ..machine, settings: Settings { ..machine.settings, policy: :equal_split } }
  Comparison {
    measured: simulation.run(measured, programs),
    equal_split: simulation.run(equal, programs),
  }
}

// A table of each program's time from arrival to finish, their mean, and when the last one
// finished.
pub fn Comparison.times_text(self) -> Text {
  var rows: List<List<Text>> = [["", "measured", "equal split", "change"]]
  for pid, outcome in @measured.outcomes {
    rows.push(row(outcome.name, outcome.turnaround(), @equal_split.outcomes[pid].turnaround()))
  }

  rows.push(row("mean", @measured.mean_turnaround(), @equal_split.mean_turnaround()))
  rows.push(row("all done", @measured.finished(), @equal_split.finished()))
  unicode.format_table(rows, [:left, :right, :right, :right])
}

fn row(name: Str, measured: Duration, equal: Duration) -> List<Text> {
  [name, seconds(measured), seconds(equal), change(measured, equal)]
}

fn seconds(time: Duration) -> Text { "{time.float_seconds().to_fixed(3)}s" }

fn change(measured: Duration, equal: Duration) -> Text {
  if equal == 0s { return "" }
  percent = (measured - equal).abs().float_seconds() / equal.float_seconds() * 100.0
  "{if measured < equal { "-" } else { "+" }}{percent.to_fixed(1)}%"
}

// Charts each program's cores over time, in both runs and on one scale. A full bar is the whole
// machine, and a column shows the mean for its slice of time.
pub fn Comparison.chart_text(self, columns: Int = 64) -> Text {
  require columns >= 1

  end = max(@measured.finished(), @equal_split.finished())
  var rows = List<List<Text>>()
  for (title, run) in [("measured", @measured), ("equal split", @equal_split)] {
    rows.push([title, "0s" + seconds(end).pad_start(max(columns - 2, 0))])
    for outcome in run.outcomes {
      rows.push(["  {outcome.name}", bars(outcome, run.cores, end, columns)])
    }
  }

  unicode.format_table(rows, [])
}

const bar_heights: [Char; 9] = ['·', '▁', '▂', '▃', '▄', '▅', '▆', '▇', '█']

// Any core at all shows as at least the lowest bar.
fn bars(outcome: Outcome, cores: Int, end: Duration, columns: Int) -> Text {
  var line = "", from = 0s
  for column in 1..=columns {
    micros = end.micros().mul_div(column, columns, :floor) else panic("it's no later than the end")
    to = micros * 1us
    eighths = outcome.mean_cores(from, to) / F64(cores) * 8.0
    line.push_char(
      bar_heights[if eighths == 0.0 { 0 } else { eighths.round().to_int_clamped(1, 8) }]
    )
    from = to
  }

  line
}
