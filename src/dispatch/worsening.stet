// Works out which failures a post opens, and the worst values that each then shows. Nothing here
// reads or saves a row.
import sql { Row }
import ../bands { Band, Measure, Measures }
import ../conditions { Facts }
import ../review { Status }
import ./rulebooks { Routed }

// A reading that's out of band, or the worst values of several from one occupant.
pub data Breach is Row { facts: Facts, out_of_band: List<Measure> }

// A board as it sits in one of a rack's slots, so the same board in another slot is another
// occupant. Those of a product that have no serial can't be told apart.
pub data Occupant { slot: Int, product: Text, serial: Text? }

internal fn Breach.occupant(self) -> Occupant {
  claim result.slot == @facts.slot
    and result.product == @facts.product
    and result.serial == @facts.serial

  Occupant { slot: @facts.slot, product: @facts.product, serial: @facts.serial }
}

// A slot is in one queue at a time, and a verdict on one board isn't about the next. So if a slot
// already has a failure, another board's waits until that's closed.
internal data Opener is Row { breach: Breach, is_waiting: Bool }

// The parts of a failure's row that a post or the rules bear on.
internal data StoredFailure is Row {
  id: Int,
  status: Status,
  reviewer_id: Text?,  // The database refuses a claimed row without it, even one that's a rewrite.
  shown: Breach,
  routed: Routed,
}

// What a post does to its rack's failures. Each has the values that it ends up with.
internal data Changes { opened: List<Opener>, worsened: List<StoredFailure> }

internal fn changes_for(
  breaches: [Breach],
  existing: Map<Occupant, StoredFailure>,
  bands_by_product: Map<Text, Band>,
) -> Changes {
  // Each failure that's written has its own occupant's values after the post.
  claim every opener in result.opened {
    shows_worst(opener.breach, opener.breach.occupant(), breaches, existing, bands_by_product)
  }

  claim every failure in result.worsened {
    any occupant, before in existing {
      failure.id == before.id
        and failure.status == before.status
        and failure.routed == before.routed
        and shows_worst(failure.shown, occupant, breaches, existing, bands_by_product)
    }
  }

  // The harm: a board fails or gets worse, and no failure shows it.
  claim every breach in breaches {
    occupant = breach.occupant()
    match existing.get(occupant) {
      none => any opener in result.opened { is_same_occupant(opener.breach, breach) }
      some(before) => shows_worst(before.shown, occupant, breaches, existing, bands_by_product)
        or any failure in result.worsened {
          failure.id == before.id
            and shows_worst(failure.shown, occupant, breaches, existing, bands_by_product)
        }
    }
  }

  worst = worst_by_occupant(breaches, existing, bands_by_product)
  opened = openers(breaches, existing).map(opener => {
    Opener { ..opener, breach: worst.get(opener.breach.occupant()) else panic("it has a breach") }
  })

  var worsened = List<StoredFailure>()
  for occupant, failure in existing {
    invariant every done, before in existing {
      if not _rest.has(done) and worst.get(done) is some(after) and after != before.shown {
        any written in worsened { written.id == before.id and written.shown == after }
      }
    }

    if worst.get(occupant) is some(shown) and shown != failure.shown {
      worsened.push(StoredFailure { ..failure, shown })
    }
  }

  Changes { opened, worsened }
}

// An occupant's values after these breaches, in order. With no failure it starts with none.
spec fn values_after(
  occupant: Occupant,
  breaches: [Breach],
  existing: Map<Occupant, StoredFailure>,
  bands_by_product: Map<Text, Band>,
) -> Measures {
  last = breaches.last() else return existing.get(occupant)?.shown.facts.measures else Measures {}
  before = values_after(occupant, breaches[..breaches.size - 1], existing, bands_by_product)
  band = bands_by_product.get(occupant.product) else return before
  if last.occupant() == occupant { band.worst_of(before, last.facts.measures) } else { before }
}

spec fn shows_worst(
  shown: Breach,
  occupant: Occupant,
  breaches: [Breach],
  existing: Map<Occupant, StoredFailure>,
  bands_by_product: Map<Text, Band>,
) -> Bool {
  shown.facts.measures == values_after(occupant, breaches, existing, bands_by_product)
    and every measure: Measure {
      shown.out_of_band.has(measure)
        == ((existing.get(occupant) is some(before) and before.shown.out_of_band.has(measure))
          or any breach in breaches {
            breach.occupant() == occupant and breach.out_of_band.has(measure)
          })
    }
}

// What each occupant's failure shows once these breaches have been counted, in order.
fn worst_by_occupant(
  breaches: [Breach],
  existing: Map<Occupant, StoredFailure>,
  bands_by_product: Map<Text, Band>,
) -> Map<Occupant, Breach> {
  claim every breach in breaches { result.has(breach.occupant()) }
  claim every occupant, shown in result {
    shows_worst(shown, occupant, breaches, existing, bands_by_product)
      and (existing.has(occupant) or shown.occupant() == occupant)
  }

  var worst = Map<Occupant, Breach>()
  for at, breach in breaches {
    invariant every earlier in breaches[..at] { worst.has(earlier.occupant()) }
    invariant every occupant: Occupant {
      match worst.get(occupant) {
        some(shown) => shows_worst(shown, occupant, breaches[..at], existing, bands_by_product)
          and (existing.has(occupant) or shown.occupant() == occupant)
        none => values_after(occupant, breaches[..at], existing, bands_by_product)
          == (existing.get(occupant)?.shown.facts.measures else Measures {})
      }
    }

    occupant = breach.occupant()
    band = bands_by_product.get(occupant.product) else panic("a reading can't fail without a band")
    shown = worst.get(occupant) else existing.get(occupant)?.shown else breach
    worst[occupant] = shown.after(breach, band)
  }

  worst
}

fn Breach.after(self, later: Breach, band: Band) -> Breach {
  Breach {
    facts: Facts { ..@facts, measures: band.worst_of(@facts.measures, later.facts.measures) },
    out_of_band: bands.in_either(@out_of_band, later.out_of_band),
  }
}

spec fn is_same_occupant(a: Breach, b: Breach) -> Bool {
  a.facts.slot == b.facts.slot
    and a.facts.product == b.facts.product
    and a.facts.serial == b.facts.serial
}

spec fn has_failure(slot: Int, existing: Map<Occupant, StoredFailure>, opened: [Opener]) -> Bool {
  (any occupant in existing.keys() { occupant.slot == slot })
    or any opener in opened { opener.breach.facts.slot == slot }
}

// The breaches that open a failure. `existing` has the occupants that already have one.
internal fn openers(breaches: [Breach], existing: Map<Occupant, StoredFailure>) -> List<Opener> {
  // The harms: a failing board reaches nobody, or is reviewed twice over.
  claim every breach in breaches {
    existing.has(breach.occupant())
      or any opener in result { is_same_occupant(opener.breach, breach) }
  }

  claim every opener in result { not existing.has(opener.breach.occupant()) }
  claim every i in 0..result.size {
    every j in 0..i { not is_same_occupant(result[i].breach, result[j].breach) }
  }

  // Each is its occupant's first breach.
  claim every opener in result {
    any at in 0..breaches.size {
      breaches[at] == opener.breach
        and every earlier in breaches[..at] { not is_same_occupant(earlier, opener.breach) }
    }
  }

  // It waits exactly if its slot has an earlier failure.
  claim every at, opener in result {
    opener.is_waiting == has_failure(opener.breach.facts.slot, existing, result[..at])
  }

  var covered = Set.of(existing.keys()), found = List<Opener>()
  var taken_slots = Set.of(existing.keys().map(occupant => occupant.slot))
  for breach in breaches {
    invariant every occupant: Occupant {
      covered.has(occupant)
        == (existing.has(occupant) or any opener in found { opener.breach.occupant() == occupant })
    }

    invariant every slot: Int { taken_slots.has(slot) == has_failure(slot, existing, found) }

    if covered.has(breach.occupant()) { continue }
    found.push(Opener { breach, is_waiting: taken_slots.has(breach.facts.slot) })
    covered.add(breach.occupant())
    taken_slots.add(breach.facts.slot)
  }

  found
}
