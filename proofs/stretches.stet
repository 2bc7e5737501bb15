// What holds of each stretch of an `advance` holds of them all together.

part of doze

proof fn blame_adds_up<M: Owned>(a: Kernel<M>, b: Kernel<M>, c: Kernel<M>) {
  require only_clock_moved(a, b), only_clock_moved(b, c), blames_fairly(a, b), blames_fairly(b, c)
  claim blames_fairly(a, c)

  prove every cause: AbortCause { blames_abort_fairly(a, c, cause) }

  prove every reason: Reason { blames_reason_fairly(a, c, reason) } by {
    prove blames_reason_fairly(a, b, reason) and blames_reason_fairly(b, c, reason)
  }
}

proof fn timeout_costs_nothing<M: Owned>(a: Kernel<M>, b: Kernel<M>, c: Kernel<M>) {
  require only_clock_moved(a, b), only_clock_moved(b, c), blames_fairly(a, b), c.now == b.now
  require c.ledger.has_same_costs(b.ledger), c.ledger.reasons_have_paid(b.ledger, 0)
  claim blames_fairly(a, c)
}

proof fn no_time_no_blame<M: Owned>(kernel: Kernel<M>) { claim blames_fairly(kernel, kernel) }

proof fn posts_stay<M: Owned>(a: Kernel<M>, b: Kernel<M>, c: Kernel<M>) {
  require extends_inboxes(a, b), extends_inboxes(b, c)
  claim every alarm: Alarm {
    if a.alarms.entry(alarm) is some(entry)
        and (has_posted(a, b, entry.plan, entry.message)
          or has_posted(b, c, entry.plan, entry.message)) {
      has_posted(a, c, entry.plan, entry.message)
    }
  }
}
