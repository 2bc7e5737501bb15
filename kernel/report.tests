import ./ids { Device }

const battery = Battery { milliamp_hours: 100, awake_microamps: 41_000, asleep_microamps: 1000 }

// It's awake for a tenth of the time, so it draws 5 mA. Without the refills it would draw 2 mA, and
// without the aborts 4 mA.
fn sample() -> Report {
  Report {
    elapsed: 100s,
    asleep: 90s,
    sleeps: 4,
    reasons: [
      ReasonCost {
        name: "refill",
        claims: 3,
        timeouts: 1,
        events: 6,
        wakes: 3,
        alarms: 2,
        alarms_awake: 1,
        active: 7200ms,
        share: 7s,
        transitions: 500ms,
      },
    ],
    aborts: [AbortCost { cause: :refused(Device(0)), culprit: "flash", count: 5, cost: 2500ms }],
    other: 0s,
  }
}

test "the report says how much battery life each row cost" {
  expect sample().format(battery) == """
    Asleep for 90.0% of 100.000 s, in 4 sleeps. A full battery would last 20.00 h.

    Claims for  Taken  Timed out  Events  Wakes  Alarms  While awake   Active     Cost  Life lost
    refill          3          1       6      3       2            1  7.200 s  7.500 s    30.00 h

    Aborted because  Attempts     Cost  Life lost
    flash refused           5  2.500 s     5.00 h

    Other time awake: 0.000 s

    """
}

test "a machine that has only just started counts as awake" {
  report = Report { elapsed: 0s, asleep: 0s, sleeps: 0, reasons: [], aborts: [], other: 0s }
  expect report.battery_hours(battery) == 100.0 / 41.0
  expect report.hours_lost(0s, battery) == 0.0
}

test "no battery makes a row's loss negative or infinite" (any_battery: Battery) {
  lost = sample().hours_lost(each(0s, 1us, 10s), any_battery)
  expect lost.is_finite() and lost >= 0.0
}
