// Terms for the claims on who may use a stay-awake claim, and on what a call leaves alone of them.

part of doze

spec fn Kernel.may_use(self, task: Task, claim: Claim) -> Bool {
  @state(task) is :running | :ready and (not @is_held(claim) or @holder(claim) == task)
}

// Each claim that was held, apart from `but`, is still held and times out no sooner.
spec fn keeps_claims<M: Owned>(before: Kernel<M>, after: Kernel<M>, but: Claim?) -> Bool {
  every claim: Claim {
    if claim != but and before.deadline(claim) is some(was) {
      after.deadline(claim) is some(time) and time >= was
    }
  }
}

// Each claim that's held is a new one, or was held before with the same deadline.
spec fn extends_no_claim<M: Owned>(before: Kernel<M>, after: Kernel<M>) -> Bool {
  every claim: Claim {
    if before.claims.has_issued(claim) and after.is_held(claim) {
      after.deadline(claim) == before.deadline(claim)
    }
  }
}

// Each claim that's held, apart from `but`, was held before with the same deadline.
spec fn adds_or_extends_no_claim<M: Owned>(
  before: Kernel<M>,
  after: Kernel<M>,
  but: Claim?,
) -> Bool {
  every claim: Claim {
    claim == but or not after.is_held(claim) or after.deadline(claim) == before.deadline(claim)
  }
}

spec fn revives_no_claim<M: Owned>(before: Kernel<M>, after: Kernel<M>) -> Bool {
  every claim: Claim {
    if before.claims.has_issued(claim) {
      after.claims.has_issued(claim) and (before.is_held(claim) or not after.is_held(claim))
    }
  }
}

// No claim that's still held has changed hands, apart from `but`.
spec fn keeps_holders<M: Owned>(before: Kernel<M>, after: Kernel<M>, but: Claim?) -> Bool {
  every claim: Claim {
    if claim != but and before.is_held(claim) and after.is_held(claim) {
      after.holder(claim) == before.holder(claim)
    }
  }
}

// Each claim that had been issued is as it was, unless it has timed out.
spec fn keeps_terms<M: Owned>(before: Kernel<M>, after: Kernel<M>, ended_by: Duration?) -> Bool {
  every claim: Claim {
    if before.claims.has_issued(claim) {
      was = before.claims.terms(claim)
      after.claims.has_issued(claim)
        and (after.claims.terms(claim) == was
          or (after.claims.terms(claim) is none
            and was is some(terms)
            and ended_by is some(time)
            and terms.deadline <= time))
    }
  }
}
