// Where the time awake went, and what that cost in battery life.

import unicode
import ./ids { AbortCause }
import ./ledger { ReasonCost }

// All the aborted attempts that had one cause. `culprit` names its reason, task or device. The cost
// covers going down, backing out, and waiting to try again with nothing else to do. A task pays for
// every wait for it to freeze, however the attempt ends, so it can have a cost and a `count` of 0.
pub data AbortCost { cause: AbortCause, culprit: Text, count: Int, cost: Duration }

// `asleep`, `other` and the costs add up to `elapsed`. Each list has its costliest row first.
pub data Report {
  elapsed: Duration,
  asleep: Duration,
  sleeps: Int,
  reasons: List<ReasonCost>,
  aborts: List<AbortCost>,
  other: Duration,  // Such as the first descent to sleep, or an attempt that hasn't ended
}

// The machine is taken to draw `awake_microamps` in every phase but sleep.
pub data Battery { milliamp_hours: u32, awake_microamps: u32, asleep_microamps: u32 }
  where 0 < asleep_microamps <= awake_microamps

// Returns how long a full battery would last if the machine went on as it has so far.
pub fn Report.battery_hours(self, battery: Battery) -> F64 { @hours_if_asleep(@asleep, battery) }

// Returns how much longer the battery would last if the machine had slept through one row's cost.
pub fn Report.hours_lost(self, cost: Duration, battery: Battery) -> F64 {
  require 0s <= cost <= @elapsed - @asleep

  @hours_if_asleep(@asleep + cost, battery) - @battery_hours(battery)
}

fn Report.hours_if_asleep(self, asleep: Duration, battery: Battery) -> F64 {
  saving = F64(battery.awake_microamps - battery.asleep_microamps) * @fraction(asleep)
  F64(battery.milliamp_hours) * 1000.0 / (F64(battery.awake_microamps) - saving)
}

fn Report.fraction(self, time: Duration) -> F64 {
  if @elapsed == 0s { 0.0 } else { time.float_seconds() / @elapsed.float_seconds() }
}

// Lays the report out for a terminal.
pub fn Report.format(self, battery: Battery) -> Text {
  percent = (100.0 * @fraction(@asleep)).to_fixed(1)
  var out =
    "Asleep for {percent}% of {seconds(@elapsed)}, in {@sleeps.with_noun("sleep", "sleeps")}. "
  out.add("A full battery would last {hours(@battery_hours(battery))}.\n\n")
  out.add(@reason_table(battery))
  if not @aborts.is_empty() { out.add("\n{@abort_table(battery)}") }
  out.add("\nOther time awake: {seconds(@other)}\n")
  out
}

fn Report.reason_table(self, battery: Battery) -> Text {
  var rows: List<List<Text>> = [
    [
      "Claims for", "Taken", "Timed out", "Events", "Wakes", "Alarms", "While awake", "Active",
      "Cost", "Life lost",
    ],
  ]

  for row in @reasons {
    rows.push([
      row.name,
      "{row.claims}",
      "{row.timeouts}",
      "{row.events}",
      "{row.wakes}",
      "{row.alarms}",
      "{row.alarms_awake}",
      seconds(row.active),
      seconds(row.cost()),
      hours(@hours_lost(row.cost(), battery)),
    ])
  }

  names_and_numbers(rows)
}

fn Report.abort_table(self, battery: Battery) -> Text {
  var rows: List<List<Text>> = [["Aborted because", "Attempts", "Cost", "Life lost"]]
  for row in @aborts {
    cause = match row.cause {
      :wakeup(_) => "{row.culprit} raced with sleep"
      :not_frozen(_) => "{row.culprit} didn't freeze"
      :refused(_) => "{row.culprit} refused"
    }

    rows.push([cause, "{row.count}", seconds(row.cost), hours(@hours_lost(row.cost, battery))])
  }

  names_and_numbers(rows)
}

fn names_and_numbers(rows: [List<Text>]) -> Text {
  alignments = List.filled_by(rows[0].size, i => if i == 0 { unicode.Align.left } else { :right })
  unicode.format_table(rows, alignments)
}

fn seconds(time: Duration) -> Text { "{time.float_seconds().to_fixed(3)} s" }

fn hours(count: F64) -> Text { "{count.to_fixed(2)} h" }
