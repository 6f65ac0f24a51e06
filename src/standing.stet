// Whether a board may ship.
import json { Json }
import sql { Row }

pub type Status = scrapped | held | rework | untested | clear
pub Status is Json
pub Status is Row

// What has happened to a board. The numbers count its failures, in every slot that it has been in.
pub data Standing is Row {
  unclosed: Size,
  scraps: Size,
  reworks: Size,
  reworks_repaired: Size,  // what `reworks` was at its last repair
  has_full_pass: Bool,     // since its last repair
}

pub fn Standing.status(self) -> Status {
  if @scraps > 0 { return :scrapped }
  if @unclosed > 0 { return :held }
  if @reworks > @reworks_repaired { return :rework }
  if @has_full_pass { :clear } else { :untested }
}

// Returns none if the board isn't waiting for a repair.
pub fn Standing.after_repair(self) -> Standing? {
  if @status() != :rework { return none }
  Standing { ..self, reworks_repaired: @reworks, has_full_pass: false }
}
