// Whether a board may ship, and how many of a product's may.
import json { Json }
import sql { Row }

pub type Status = scrapped | held | rework | untested | clear
pub Status is Json
pub Status is Row

// What has happened to a board. The numbers count its failures, in every slot that it has been in.
pub data Standing is Row {
  failures: Size,
  unclosed: Size,
  scraps: Size,
  reworks: Size,
  reworks_repaired: Size,  // what `reworks` was at its last repair
  has_full_pass: Bool,     // since its last repair
}

pub fn Standing.status(self) -> Status {
  if @scraps > 0 { return :scrapped }
  if @unclosed > 0 { return :held }
  if @reworks > @reworks_repaired { return :rework }
  if @has_full_pass { :clear } else { :untested }
}

// Returns none if the board isn't waiting for a repair.
pub fn Standing.after_repair(self) -> Standing? {
  if @status() != :rework { return none }
  Standing { ..self, reworks_repaired: @reworks, has_full_pass: false }
}

// ## Yield

// How many boards have the same standing.
pub data Group is Row { standing: Standing, boards: Size }

// `first_pass` counts the clear boards that never had a failure.
pub data Yield {
  boards: Int,
  scrapped: Int,
  held: Int,
  rework: Int,
  untested: Int,
  clear: Int,
  first_pass: Int,
}

pub Yield is Json

pub fn yield_of(groups: [Group]) -> Yield {
  Yield {
    boards: groups.sum(group => group.boards),
    scrapped: count(groups, :scrapped),
    held: count(groups, :held),
    rework: count(groups, :rework),
    untested: count(groups, :untested),
    clear: count(groups, :clear),
    first_pass: count(groups.filter(group => group.standing.failures == 0), :clear),
  }
}

fn count(groups: [Group], status: Status) -> Int {
  groups.sum(group => if group.standing.status() == status { group.boards } else { 0 })
}
