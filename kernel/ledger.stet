// Charges each moment to whatever kept the machine from sleeping through it.

import ./ids { AbortCause, Reason }

// A reason is active while it has a claim that's held or an event that's unhandled.
pub data ReasonCost {
  name: Text,
  claims: Int = 0,
  timeouts: Int = 0,  // The claims that nobody released
  events: Int = 0,
  wakes: Int = 0,   // The times that it woke the machine
  alarms: Int = 0,  // The ones that fired
  // Those of them that fired while the machine was awake, with its tasks thawed
  alarms_awake: Int = 0,
  active: Duration = 0s,
  // Time awake, split evenly among the reasons that were active together, or spent waiting for one
  // of this reason's alarms.
  share: Duration = 0s,
  transitions: Duration = 0s,  // Waking the machine, and then putting it back to sleep
}

pub fn ReasonCost.cost(self) -> Duration { @share + @transitions }

pub spec fn ReasonCost.exact_cost(self) -> Int { @share.micros() + @transitions.micros() }

const longest = 1 << 60  // The microseconds in the longest Duration

pub data AbortTotal { count: Int = 0, cost: Duration = 0s }

pub type Payer =
  | sleep
  | active_reasons
  | attempt        // Who pays depends on how the attempt ends.
  | alarm(Reason)  // Its alarm is too near for a sleep to pay.
  | waker(Reason)
  | abort(AbortCause)
  | nobody

// While `uses` is above 0, `totals` leaves out the time since it last rose from 0.
type Account { totals: ReasonCost, uses: Int = 0, since: Duration = 0s, share_since: Duration = 0s }

pub type Ledger {
  accounts: List<Account> = [],
  active_reasons: Int = 0,
  // What a reason would have been charged if it had always been active. An account notes this when
  // it becomes active, so charging any number of accounts takes one addition.
  share_clock: Duration = 0s,
  // The microseconds that didn't split evenly among the active reasons. They're carried to the next
  // split, unless they're written off first.
  leftover: Duration = 0s,
  pub readonly attempt: Duration = 0s,
  unblamed: Duration = 0s,
  pub readonly last_waker: Reason? = none,
  pub readonly aborts: Map<AbortCause, AbortTotal> = Map(),
  pub readonly asleep: Duration = 0s,
  pub readonly sleeps: Int = 0,
}
  claim @accounts.size <= 1 << 32
  claim if @last_waker is some(reason) { Int(reason) < @accounts.size }
  claim every account in @accounts { account.uses >= 0 }
  claim @active_reasons == @accounts.count(account => account.uses > 0)

  // No charge is negative, and all of them together fit in a Duration, so no sum is ever clamped.
  claim every account in @accounts {
    account.totals.share >= 0s
      and account.totals.transitions >= 0s
      and 0s <= account.share_since <= @share_clock
  }
  claim every _, total in @aborts { total.cost >= 0s }
  claim @asleep >= 0s and @attempt >= 0s and @unblamed >= 0s and @leftover >= 0s
  claim 0 <= @share_clock.micros() <= @cost_of_reasons()
  claim @cost_of_aborts() >= 0 and @total() <= longest

  // The leftover can't hide time from the reasons, and is only written off when they change.
  claim @leftover.micros() < max(@active_reasons, 1)
  claim every method except [charge] {
    @leftover == if @active_reasons == old @active_reasons { old @leftover } else { 0s }
  }

  // When a reason becomes active, no earlier time is left for it to pay a share of.
  claim every method {
    every reason: Reason {
      if (old self).uses(reason) == 0 and @uses(reason) > 0 { @leftover == 0s }
    }
  }

  claim every method except [charge] { @total() == (old self).total() }
  claim every method except [charge, slept, aborted] { @has_same_costs(old self) }

pub fn Ledger.new() -> Ledger { Ledger {} }

pub fn Ledger.add_reason(edit self, name: Str) -> Reason {
  @accounts.push(Account { totals: ReasonCost { name } })
  Reason(@accounts.size - 1)
}

pub fn Ledger.has(self, reason: Reason) -> Bool { Int(reason) < @accounts.size }

pub fn Ledger.name(self, reason: Reason) -> Str { @accounts[Int(reason)].totals.name }

pub fn Ledger.has_active_reason(self) -> Bool {
  claim result == any reason: Reason { @uses(reason) > 0 }

  @active_reasons > 0
}

pub fn Ledger.charge(edit self, payer: Payer, time: Duration) {
  proved require time >= 0s and @total() + time.micros() <= longest
  proved require if payer is :active_reasons { @has_active_reason() }
  proved require if payer is :alarm(reason) | :waker(reason) { @has(reason) }
  claim @total() == (old self).total() + time.micros()
  claim @asleep == old @asleep + if payer is :sleep { time } else { 0s }
  claim @attempt == old @attempt + if payer is :attempt { time } else { 0s }
  claim every cause: AbortCause {
    @abort_gain(old self, cause) == if payer == :abort(cause) { time.micros() } else { 0 }
  }

  claim every reason: Reason {
    @uses(reason) == (old self).uses(reason)
      and if payer is :active_reasons and @uses(reason) > 0 {
        @gain(old self, reason) == @share_clock.micros() - (old @share_clock).micros() >= 0
      } else {
        @gain(old self, reason)
          == if payer == :waker(reason) or payer == :alarm(reason) { time.micros() } else { 0 }
      }
  }

  claim every reason: Reason { @gain(old self, reason) <= time.micros() }
  claim if payer is :active_reasons {
    @cost_with_leftover() == (old self).cost_with_leftover() + time.micros()
  }

  match payer {
    :sleep => @asleep += time
    :active_reasons => {
      owed = @leftover + time
      each_share = owed / @active_reasons
      proof clock_charges_each_active(@accounts, @share_clock, @share_clock + each_share)
      @share_clock += each_share
      @leftover = owed - each_share * @active_reasons
    }
    :attempt => @attempt += time
    :alarm(reason) => @accounts[Int(reason)].totals.share += time
    :waker(reason) => @accounts[Int(reason)].totals.transitions += time
    :abort(cause) => if time > 0s { @aborts.get_or_insert(cause, AbortTotal {}).cost += time }
    :nobody => @unblamed += time
  }
}

pub fn Ledger.claim_began(edit self, reason: Reason, now: Duration) {
  @accounts[Int(reason)].totals.claims += 1
  @add_use(reason, now)
}

pub fn Ledger.claim_released(edit self, reason: Reason, now: Duration) {
  proved require @uses(reason) > 0

  @drop_use(reason, now)
}

pub fn Ledger.claim_timed_out(edit self, reason: Reason, now: Duration) {
  proved require @uses(reason) > 0

  @accounts[Int(reason)].totals.timeouts += 1
  @drop_use(reason, now)
}

pub fn Ledger.event_posted(edit self, reason: Reason, now: Duration) {
  @accounts[Int(reason)].totals.events += 1
  @add_use(reason, now)
}

pub fn Ledger.event_handled(edit self, reason: Reason, now: Duration) {
  proved require @uses(reason) > 0

  @drop_use(reason, now)
}

pub fn Ledger.alarm_fired(edit self, reason: Reason, is_awake: Bool) {
  edit totals = @accounts[Int(reason)].totals
  totals.alarms += 1
  totals.alarms_awake += Int(is_awake)
}

pub fn Ledger.woke(edit self, reason: Reason) {
  @accounts[Int(reason)].totals.wakes += 1
  @last_waker = reason
}

// Whatever woke the machine pays for putting it back to sleep.
pub fn Ledger.slept(edit self) {
  @sleeps += 1
  time = replace(edit @attempt, 0s)
  @charge(if @last_waker is some(reason) { :waker(reason) } else { :nobody }, time)
}

pub fn Ledger.aborted(edit self, cause: AbortCause) {
  edit total = @aborts.get_or_insert(cause, AbortTotal {})
  total.count += 1
  total.cost += replace(edit @attempt, 0s)
}

pub fn Ledger.reason_costs(self, now: Duration) -> List<ReasonCost> {
  claim result.size == @accounts.size
  claim every i, row in result {
    row.name == @accounts[i].totals.name
      and row.share >= 0s
      and row.transitions >= 0s
      and row.exact_cost() == @accounts[i].cost(@share_clock)
  }

  claim result.sum(row => row.exact_cost()) == @cost_of_reasons()

  @accounts.map(account => {
    var totals = account.totals
    if account.uses > 0 {
      totals.active += now - account.since
      totals.share += @share_clock - account.share_since
    }

    totals
  })
}

// Returns the time awake that no reason and no abort has been charged for.
pub fn Ledger.other(self) -> Duration {
  claim result >= 0s
    and result.micros() == @total() - @asleep.micros() - @cost_of_reasons() - @cost_of_aborts()

  @unblamed + @attempt + @leftover
}

fn Ledger.add_use(edit self, reason: Reason, now: Duration) {
  edit account = @accounts[Int(reason)]
  account.uses += 1
  if account.uses > 1 { return }
  account.since = now
  account.share_since = @share_clock
  @active_reasons += 1
  write_off(edit @leftover, edit @unblamed)
}

fn Ledger.drop_use(edit self, reason: Reason, now: Duration) {
  proved require @uses(reason) > 0

  edit account = @accounts[Int(reason)]
  account.uses -= 1
  if account.uses > 0 { return }
  account.totals.active += now - account.since
  account.totals.share += @share_clock - account.share_since
  @active_reasons -= 1
  write_off(edit @leftover, edit @unblamed)
}

// The leftover belongs to the reasons that were active when it arose. If it were carried past a
// change in them, a reason could pay for time in which it wasn't active, so nobody pays for it.
fn write_off(edit leftover: Duration, edit unblamed: Duration) {
  unblamed += replace(edit leftover, 0s)
}

// How many claims and events the ledger takes the reason to have.
pub spec fn Ledger.uses(self, reason: Reason) -> Int { @accounts.get(Int(reason))?.uses else 0 }

// All the time that has been charged. This and the costs below are exact counts of microseconds.
pub spec fn Ledger.total(self) -> Int {
  @asleep.micros()
    + @cost_of_reasons()
    + @cost_of_aborts()
    + @unblamed.micros()
    + @attempt.micros()
    + @leftover.micros()
}

pub spec fn Ledger.cost_of(self, reason: Reason) -> Int {
  if @accounts.get(Int(reason)) is some(account) { account.cost(@share_clock) } else { 0 }
}

pub spec fn Ledger.cost_of_abort(self, cause: AbortCause) -> Int {
  if @aborts.get(cause) is some(total) { total.cost.micros() } else { 0 }
}

// What a reason, or a cause of aborts, has been charged since `before`.
pub spec fn Ledger.gain(self, before: Ledger, reason: Reason) -> Int {
  @cost_of(reason) - before.cost_of(reason)
}

pub spec fn Ledger.abort_gain(self, before: Ledger, cause: AbortCause) -> Int {
  @cost_of_abort(cause) - before.cost_of_abort(cause)
}

pub spec fn Ledger.has_same_costs(self, before: Ledger) -> Bool {
  @asleep == before.asleep
    and @attempt == before.attempt
    and (every reason: Reason { @gain(before, reason) == 0 })
    and every cause: AbortCause { @abort_gain(before, cause) == 0 }
}

// All that the reasons have been charged, for any cause, and the leftover that they may yet be.
spec fn Ledger.cost_with_leftover(self) -> Int { @cost_of_reasons() + @leftover.micros() }

// Since `before`, the reasons have paid for `time`, apart from the leftover that's being carried
// and any that was written off as some of them stopped being active.
pub spec fn Ledger.reasons_have_paid(self, before: Ledger, time: Int) -> Bool {
  written_off = before.cost_with_leftover() + time - @cost_with_leftover()
  0 <= written_off <= before.most_to_write_off() - @most_to_write_off()
}

// The most that can be written off as the active reasons stop, one by one. A split among n leaves
// n - 1 microseconds at most, so that's (n - 1) + (n - 2) + ... + 0.
spec fn Ledger.most_to_write_off(self) -> Int { @active_reasons * (@active_reasons - 1) / 2 }

pub spec fn Ledger.cost_of_reasons(self) -> Int { total_cost(@accounts, @share_clock) }

pub spec fn Ledger.cost_of_aborts(self) -> Int {
  @aborts.values().sum(total => total.cost.micros())
}

spec fn total_cost(accounts: [Account], share_clock: Duration) -> Int {
  accounts.sum(account => account.cost(share_clock))
}

spec fn Account.cost(self, share_clock: Duration) -> Int {
  unsettled = if @uses > 0 { share_clock.micros() - @share_since.micros() } else { 0 }
  @totals.share.micros() + unsettled + @totals.transitions.micros()
}

proof fn clock_charges_each_active(accounts: [Account], from: Duration, to: Duration) {
  claim total_cost(accounts, to)
    == total_cost(accounts, from)
      + (to.micros() - from.micros()) * accounts.count(account => account.uses > 0)
}
