// The stay-awake claims that are held, who holds each one, and when it times out.

import ./ids { Reason, Task }
import ./indexed_heap { IndexedHeap, Node }

// Refers to one claim. Serial numbers aren't reused, so a Claim that has ended can't be mistaken
// for the next one in its slot.
pub type Claim { slot: u32, serial: Int, pub readonly reason: Reason }

pub Claim is Equal

// A claim has no holder while it travels with an event.
pub data Terms { holder: Task?, deadline: Duration }

type Entry { claim: Claim, terms: Terms }

// In `deadlines`, a claim's id is the number of its slot.
pub type Claims {
  slots: List<Entry?> = [],
  vacant: List<u32> = [],
  deadlines: IndexedHeap<Duration> = IndexedHeap.new(),
  next_serial: Int = 0,
  pub readonly held: Int = 0,
}
  claim @held == @slots.count(slot => slot is not none)
  claim every slot in @vacant { slot < @slots.size and @slots[slot] is none }
  claim every i in 0..@vacant.size {
    every j in 0..i { @vacant[i] != @vacant[j] }
  }

  // The heap has the deadline of each claim that's held, and no others.
  claim @deadlines.is_valid()
  claim every slot: u32 { @deadlines.key(slot) == @entry(slot)?.terms.deadline }
  claim @slots.size <= 1 << 32
  claim every slot, held in @slots {
    if held is some(entry) { entry.claim.slot == slot and @has_issued(entry.claim) }
  }

pub fn Claims.new() -> Claims { Claims {} }

// Returns none once the claim has been released or has timed out.
pub fn Claims.terms(self, claim: Claim) -> Terms? {
  claim if result is not none { @held > 0 }

  entry = try (try @slots.get(claim.slot))
  if entry.claim == claim { entry.terms } else { none }
}

pub fn Claims.next_deadline(self) -> Duration? {
  claim (result is none) == (@held == 0)
  claim if result is some(first) {
    @all_last_until(first) and any claim: Claim { @terms(claim)?.deadline == first }
  }

  @deadlines.least()?.key
}

pub fn Claims.begin(edit self, reason: Reason, terms: Terms) -> Claim {
  claim @terms(result) == terms and (old self).terms(result) is none
  claim not (old self).has_issued(result)
  claim every other: Claim { other == result or @terms(other) == (old self).terms(other) }
  claim every other: Reason {
    @held_for(other) == (old self).held_for(other) + Int(other == reason)
  }

  slot = @vacant.pop() else {
    @slots.push(none)
    u32(@slots.size - 1)
  }

  taken = Claim { slot, serial: @next_serial, reason }
  @next_serial += 1
  @slots[slot] = Entry { claim: taken, terms }
  @deadlines.insert(Node { key: terms.deadline, id: slot })
  @held += 1
  taken
}

// Does nothing to a claim that has ended, since its event may still be on its way.
pub fn Claims.hand_to(edit self, claim: Claim, holder: Task?) {
  claim @held == old @held
    and every reason: Reason { @held_for(reason) == (old self).held_for(reason) }
  claim @terms(claim) == (old self).terms(claim).map(terms => Terms { ..terms, holder })
  claim every other: Claim { other == claim or @terms(other) == (old self).terms(other) }

  if edit @slots[claim.slot] is some(entry) and entry.claim == claim { entry.terms.holder = holder }
}

// Makes a claim that's held last until at least `deadline`.
pub fn Claims.extend(edit self, claim: Claim, deadline: Duration) {
  require @terms(claim) is not none
  claim every reason: Reason { @held_for(reason) == (old self).held_for(reason) }

  if edit @slots[claim.slot] is some(entry) and entry.terms.deadline < deadline {
    entry.terms.deadline = deadline
    @deadlines.update(Node { key: deadline, id: claim.slot })
  }
}

pub fn Claims.release(edit self, claim: Claim) {
  require @terms(claim) is not none
  claim @terms(claim) is none
  claim every reason: Reason {
    @held_for(reason) == (old self).held_for(reason) - Int(reason == claim.reason)
  }

  claim every other: Claim { other == claim or @terms(other) == (old self).terms(other) }

  @vacate(claim.slot)
}

// Ends the claim with the earliest deadline, and returns its reason.
pub fn Claims.time_out_first(edit self) -> Reason {
  proved require @held > 0
  claim @held == old @held - 1
  claim every reason: Reason {
    @held_for(reason) == (old self).held_for(reason) - Int(reason == result)
  }

  claim every other: Claim {
    was = (old self).terms(other)
    @terms(other) == was or (@terms(other) is none and was?.deadline == (old self).next_deadline())
  }

  first = @deadlines.least() else panic("a claim that's held has a deadline")
  entry = @slots[first.id] else panic("only a claim that's held has a deadline")
  @vacate(first.id)
  entry.claim.reason
}

fn Claims.vacate(edit self, slot: u32) {
  proved require slot < @slots.size and @slots[slot] is not none

  @slots[slot] = none
  @vacant.push(slot)
  @deadlines.remove(slot)
  @held -= 1
}

// This is true of every claim that `begin` has returned, whether or not it has ended.
pub spec fn Claims.has_issued(self, claim: Claim) -> Bool { claim.serial < @next_serial }

pub spec fn Claims.held_for(self, reason: Reason) -> Int {
  @slots.count(slot => slot is some(entry) and entry.claim.reason == reason)
}

// No claim times out before `time`.
pub spec fn Claims.all_last_until(self, time: Duration) -> Bool {
  every claim: Claim {
    if @terms(claim) is some(terms) { time <= terms.deadline }
  }
}

spec fn Claims.entry(self, slot: u32) -> Entry? { try @slots.get(slot) }
