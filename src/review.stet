// Who may claim, release and close a failure that they can see, and which closes can be taken back.
import json { Json }
import sql { Row }

pub type Status = open | claimed | closed
pub Status is Json
pub Status is Row

// What the reviewer who closed a failure decided about its board.
pub type Verdict = pass | rework | scrap
pub Verdict is Json
pub Verdict is Row

// `reviewer_id` is whoever has claimed or closed it, and is none while it's open.
pub data Review { status: Status, reviewer_id: Text? }

pub type Step = claiming | releasing | closing
pub type Refusal = already_closed | claimed_by_another | not_claimed | not_closed | final_verdict

pub data Actor { id: Text, may_release_others: Bool }

// Claiming your own failure again changes nothing, and an open one can be closed without a claim.
pub fn Review.after(self, step: Step, actor: Actor) -> Review {
  claim if succeeds {
    match step {
      :claiming => result.status == :claimed and result.reviewer_id == some(actor.id)
      :releasing => result.status == :open and result.reviewer_id is none
      :closing => result.status == :closed and result.reviewer_id == some(actor.id)
    }
  }

  // Anyone may take up an open failure, and whoever has claimed one may do anything with it.
  claim if @status == :open { succeeds == (step != :releasing) }
  claim if @status == :claimed and @reviewer_id == some(actor.id) { succeeds }

  // The harms: my failure is taken or closed under me, or a verdict is overwritten.
  claim if @status == :claimed and @reviewer_id != some(actor.id) {
    succeeds == (step == :releasing and actor.may_release_others)
  }

  claim if @status == :closed { fails }

  match @status {
    :closed => fail Refusal.already_closed
    :open => if step == :releasing { fail Refusal.not_claimed }
    :claimed => {
      is_allowed =
        @reviewer_id == some(actor.id) or (step == :releasing and actor.may_release_others)
      if not is_allowed { fail Refusal.claimed_by_another }
    }
  }

  match step {
    :claiming => Review { status: :claimed, reviewer_id: actor.id }
    :releasing => Review { status: :open, reviewer_id: none }
    :closing => Review { status: :closed, reviewer_id: actor.id }
  }
}

pub fn check_reopening(status: Status, verdict: Verdict?) {
  claim succeeds == (status == :closed and (verdict is none or verdict == some(Verdict.pass)))

  // The harms: a bad board's verdict is undone, or my claim is taken from me.
  claim if verdict == some(Verdict.rework) or verdict == some(Verdict.scrap) { fails }
  claim if status == :claimed { fails }

  if status != :closed { fail Refusal.not_closed }
  if verdict is some(given) and given != :pass { fail Refusal.final_verdict }
}
