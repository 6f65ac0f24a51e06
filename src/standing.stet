// Whether a board may ship.
import json { Json }
import sql { Row }

pub type Status = scrapped | held | rework | untested | clear
pub Status is Json
pub Status is Row

// What has happened to a board. The numbers count its failures, in every slot that it has been in.
pub data Standing is Row { unclosed: Size, scraps: Size, reworks: Size, has_full_pass: Bool }

pub fn Standing.status(self) -> Status {
  if @scraps > 0 { return :scrapped }
  if @unclosed > 0 { return :held }
  if @reworks > 0 { return :rework }
  if @has_full_pass { :clear } else { :untested }
}
