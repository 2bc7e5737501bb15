// The report on where the time went.

part of doze

// Says where the time has gone since the kernel was made.
pub fn Kernel.report(self) -> Report {
  // The rows account for every moment once.
  claim result.elapsed == @now
    and result.asleep == @ledger.asleep
    and result.other == @ledger.other()
  claim result.elapsed.micros()
    == result.asleep.micros()
      + result.reasons.sum(row => row.exact_cost())
      + result.aborts.sum(row => row.cost.micros())
      + result.other.micros()
  claim result.asleep >= 0s and result.other >= 0s
  claim every row in result.reasons { row.cost() >= 0s and row.cost().micros() == row.exact_cost() }
  claim every row in result.aborts { row.cost >= 0s }

  // Each row shows what its own reason or cause was charged.
  claim every reason: Reason {
    if @ledger.has(reason) {
      any row in result.reasons {
        row.name == @ledger.name(reason) and row.exact_cost() == @ledger.cost_of(reason)
      }
    }
  }

  claim result.aborts.sum(row => row.cost.micros()) == @ledger.cost_of_aborts()
  claim every row in result.aborts { row.cost.micros() == @ledger.cost_of_abort(row.cause) }

  // The costliest come first.
  claim every i in 1..result.reasons.size {
    result.reasons[i - 1].exact_cost() >= result.reasons[i].exact_cost()
  }

  claim every i in 1..result.aborts.size { result.aborts[i - 1].cost >= result.aborts[i].cost }

  var reasons = @ledger.reason_costs(@now)
  var aborts = @ledger.aborts.map((cause, total) => {
    AbortCost { cause, culprit: @culprit(cause), count: total.count, cost: total.cost }
  })

  reasons.sort_by(row => -row.cost())
  aborts.sort_by(row => -row.cost)
  Report {
    elapsed: @now,
    asleep: @ledger.asleep,
    sleeps: @ledger.sleeps,
    reasons,
    aborts,
    other: @ledger.other(),
  }
}

fn Kernel.culprit(self, cause: AbortCause) -> Str {
  match cause {
    :wakeup(reason) => @ledger.name(reason)
    :not_frozen(task) => @tasks.name(task)
    :refused(device) => @devices.name(device)
  }
}
