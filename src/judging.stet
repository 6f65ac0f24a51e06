// Judges a post's readings by their products' bands, and picks out what else they bear on: the
// breaches and the boards. Nothing here reads or saves a row.
import error
import format
import json { Json }
import sql { Row }
import ./access { OwnRack }
import ./bands { Band, Measure, Measures }
import ./boards { Board }
import ./conditions { Facts }
import ./dispatch/worsening { Breach }
import ./names { Name }

pub type Serial = Text
  where it.char_count() <= 100 and not it.has('\0'), "can't be over 100 characters or have a NUL"

pub data NewReading {
  slot: Int,
  product: Name,
  serial: Serial? = none,
  measures: format.Flat<Measures>,
}

pub NewReading is Json

pub type Batch = List<NewReading> where it.size <= 1_000, "can't have more than 1,000 readings"

// A repeat is known by this JSON, so a change to how it's written has to allow for saved receipts.
pub data Post { readings: Batch }
pub Post is Json

// A reading that was left out, since its product has no band. `index` is its place in the post.
pub data Refused { index: Int, slot: Int, product: Text }
pub Refused is Json

pub data LogEntry is Row {
  rack_id: Int,
  slot: Int,
  product: Text,
  serial: Text?,
  measures: Measures,
  out_of_band: List<Measure>,
  failure_id: Int?,
}

pub fn is_failing(entry: LogEntry) -> Bool { not entry.out_of_band.is_empty() }

spec fn is_entry_for(
  entry: LogEntry,
  reading: NewReading,
  bands_by_product: Map<Text, Band>,
) -> Bool {
  entry.slot == reading.slot
    and entry.product == reading.product
    and match entry.serial {
      some(logged) => logged != "" and reading.serial is some(sent) and sent == logged
      none => reading.serial is none or (reading.serial is some(sent) and sent == "")
    }
    and entry.measures == reading.measures.value
    and bands_by_product.get(reading.product) is some(band)
    and entry.out_of_band == band.breaches(entry.measures)
}

// Holds each reading against its product's band, and leaves out those whose product has none.
pub fn judge(
  rack: OwnRack,
  bands_by_product: Map<Text, Band>,
  readings: [NewReading],
) -> List<LogEntry> {
  // A post is refused only for a slot that isn't the rack's, or if none of its readings has a band.
  claim succeeds
    == ((every reading in readings { 1 <= reading.slot <= rack.slots })
      and (readings.size == 0 or any reading in readings { bands_by_product.has(reading.product) }))

  // Those that have a band are logged as they were sent, in order, and judged by that band.
  spec with_band = readings.filter(reading => bands_by_product.has(reading.product))
  claim if succeeds {
    result.size == with_band.size and every at, entry in result {
      entry.rack_id == rack.id and is_entry_for(entry, with_band[at], bands_by_product)
    }
  }

  // The harm: a reading is lost because of its neighbor's product.
  claim if succeeds {
    every reading in readings {
      if bands_by_product.has(reading.product) {
        any entry in result { is_entry_for(entry, reading, bands_by_product) }
      }
    }
  }

  var entries = List<LogEntry>()
  for at, reading in readings {
    if not 1 <= reading.slot <= rack.slots {
      fail error.with_field(
        error.forbidden("isn't one of this rack's slots"),
        "readings[{at}].slot",
      )
    }

    band = bands_by_product.get(reading.product) else continue
    entries.push(LogEntry {
      rack_id: rack.id,
      slot: reading.slot,
      product: reading.product,
      serial: if reading.serial is some(sent) and not sent.is_empty() { sent } else { none },
      measures: reading.measures.value,
      out_of_band: band.breaches(reading.measures.value),
      failure_id: none,
    })
  }

  if entries.is_empty() and not readings.is_empty() {
    fail error.with_field(error.bad_request("has no band"), "readings[0].product")
  }

  entries
}

// What the rack is told of the readings that `judge` leaves out.
pub fn left_out(bands_by_product: Map<Text, Band>, readings: [NewReading]) -> List<Refused> {
  claim every at, reading in readings {
    bands_by_product.has(reading.product) == not any refused in result { refused.index == at }
  }

  claim every refused in result {
    readings.get(refused.index) is some(reading)
      and refused.slot == reading.slot
      and refused.product == reading.product
  }

  claim every at in 1..result.size { result[at - 1].index < result[at].index }

  var found = List<Refused>()
  for index, reading in readings {
    if not bands_by_product.has(reading.product) {
      found.push(Refused { index, slot: reading.slot, product: reading.product })
    }
  }

  found
}

spec fn describes(breach: Breach, rack: OwnRack, entry: LogEntry) -> Bool {
  breach.facts.rack_id == rack.id
    and breach.facts.rack == rack.name
    and breach.facts.slot == entry.slot
    and breach.facts.product == entry.product
    and breach.facts.serial == entry.serial
    and breach.facts.measures == entry.measures
    and breach.out_of_band == entry.out_of_band
}

// What's passed on to be routed.
pub fn breaches_in(rack: OwnRack, entries: [LogEntry]) -> List<Breach> {
  // The harms: a failing reading reaches nobody, or a reviewer is sent one that passed.
  claim every entry in entries {
    if entry.out_of_band.size > 0 {
      any breach in result { describes(breach, rack, entry) }
    }
  }

  claim every breach in result {
    any entry in entries {
      entry.out_of_band.size > 0 and describes(breach, rack, entry)
    }
  }

  entries.filter(is_failing).map(entry => {
    facts = Facts {
      rack_id: rack.id,
      rack: rack.name,
      slot: entry.slot,
      product: entry.product,
      serial: entry.serial,
      measures: entry.measures,
    }

    Breach { facts, out_of_band: entry.out_of_band }
  })
}

spec fn is_of(entry: LogEntry, board: Board) -> Bool {
  entry.product == board.product and entry.serial is some(serial) and serial == board.serial
}

spec fn is_full_pass(entry: LogEntry, bands_by_product: Map<Text, Band>) -> Bool {
  bands_by_product.get(entry.product) is some(band) and band.is_full_pass(entry.measures)
}

// Each board that these readings are of, in the order first logged, and whether it had a full pass.
pub fn boards_in(entries: [LogEntry], bands_by_product: Map<Text, Band>) -> Map<Board, Bool> {
  claim every board: Board {
    result.has(board) == any entry in entries { is_of(entry, board) }
  }

  // The harms: a board ships on another's pass, or its own is forgotten.
  claim every board, passed in result {
    passed == any entry in entries {
      is_of(entry, board) and is_full_pass(entry, bands_by_product)
    }
  }

  var has_full_pass = Map<Board, Bool>()
  for entry in entries {
    board = Board { product: entry.product, serial: entry.serial else continue }
    band = bands_by_product.get(entry.product) else panic("a reading isn't logged without a band")
    has_full_pass[board] =
      (has_full_pass.get(board) else false) or band.is_full_pass(entry.measures)
  }

  has_full_pass
}
