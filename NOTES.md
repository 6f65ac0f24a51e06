# Notes

## Open questions about the spec
- **Which reading routes a slot that keeps failing?** The first. A slot has one unclosed failure, and
  later failing readings are attached to it without moving it. So a slot that fails at 81 °C and
  later reaches 90 °C isn't taken by a rule for `temp_mc > 85000`.
- **Are cycles in milli-units too?** `cycles` is kept as the whole number that the rack sends. Racks,
  bands and rules only have to agree on the unit.
- **When is a field missing?** When a rack leaves a measure out of a reading, or sends null. A missing
  measure is neither below nor above its band. A rule that names a field that doesn't exist is
  refused when it's saved.
- **Is a higher priority a larger number?** Yes.

## What must always hold
1. A reading fails exactly when one of its measures is below the band's lower bound or above its
   upper bound. A value on a bound passes.
2. No failure is lost or reviewed twice over: each failing slot is in exactly one queue.
3. A failure goes to the queue of the highest-priority rule that matches it, with ties going to the
   oldest rule, or to the default queue if none matches. When the rules change, open failures follow.
4. A rule that can't decide a failure never takes it, and the failure's record names that rule.
5. A failure that I've claimed stays mine, and stays in its queue, however the rules change.
6. A rack can only write readings for its own slots.
