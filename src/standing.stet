// Whether a board may ship, and how many of a product's may.
import json { Json }
import sql { Row }

pub type Status = scrapped | held | rework | untested | clear
pub Status is Json
pub Status is Row

// What has happened to a board. The numbers count its failures, in every slot that it has been in.
pub data Standing is Row {
  failures: Size,
  unclosed: Size,
  scraps: Size,
  reworks: Size,
  reworks_repaired: Size,  // what `reworks` was at its last repair
  has_full_pass: Bool,     // since its last repair
}

// `status_in_sql` has to give the same answer, so change the two together.
pub fn Standing.status(self) -> Status {
  claim (result == :scrapped) == (@scraps > 0)
  claim (result == :held) == (@scraps == 0 and @unclosed > 0)
  claim (result == :rework) == (@scraps + @unclosed == 0 and @reworks > @reworks_repaired)
  claim (result == :clear)
    == (@scraps + @unclosed == 0 and @reworks <= @reworks_repaired and @has_full_pass)

  if @scraps > 0 { return :scrapped }
  if @unclosed > 0 { return :held }
  if @reworks > @reworks_repaired { return :rework }
  if @has_full_pass { :clear } else { :untested }
}

// `Standing.status` again, for the database to filter by. No proof reads SQL, so a test compares
// the two for each mix of verdicts, unclosed failures and passes.
pub const status_in_sql: Sql = """
  case when scraps > 0 then 'scrapped' when unclosed > 0 then 'held'
    when reworks > reworks_repaired then 'rework' when has_full_pass then 'clear' else 'untested' end
  """

// Returns none if the board isn't waiting for a repair.
pub fn Standing.after_repair(self) -> Standing? {
  claim (result is not none) == (@status() == :rework)
  claim if result is some(repaired) {
    repaired.status() == :untested
      and Standing { ..repaired, has_full_pass: true }.status() == :clear
  }

  if @status() != :rework { return none }
  Standing { ..self, reworks_repaired: @reworks, has_full_pass: false }
}

// The harm to a customer: a board that's sent for rework again ships on the strength of its last
// repair, however it tests.
pub proof fn a_repair_covers_no_later_verdict(board: Standing, later: Standing) {
  claim if board.after_repair() is some(repaired)
      and later.reworks_repaired == repaired.reworks_repaired
      and later.reworks > board.reworks {
    later.status() != :clear
  }
}

// ## Yield

// How many boards have the same standing.
pub data Group is Row { standing: Standing, boards: Size }

// `first_pass` counts the clear boards that never had a failure.
pub data Yield {
  boards: Int,
  scrapped: Int,
  held: Int,
  rework: Int,
  untested: Int,
  clear: Int,
  first_pass: Int,
}

pub Yield is Json

spec fn boards_with(groups: [Group], status: Status) -> Int {
  groups.filter(group => group.standing.status() == status).sum(group => group.boards)
}

pub fn yield_of(groups: [Group]) -> Yield {
  claim result.scrapped == boards_with(groups, :scrapped)
  claim result.held == boards_with(groups, :held)
  claim result.rework == boards_with(groups, :rework)
  claim result.untested == boards_with(groups, :untested)
  claim result.clear == boards_with(groups, :clear)
  claim result.first_pass == groups.sum(group => {
    if group.standing.status() == :clear and group.standing.failures == 0 {
      group.boards
    } else {
      0
    }
  })

  // The harm: a board is counted twice, or not at all.
  claim result.boards == groups.sum(group => group.boards)
  claim result.boards
    == result.scrapped + result.held + result.rework + result.untested + result.clear

  Yield {
    boards: groups.sum(group => group.boards),
    scrapped: count(groups, :scrapped),
    held: count(groups, :held),
    rework: count(groups, :rework),
    untested: count(groups, :untested),
    clear: count(groups, :clear),
    first_pass: count(groups.filter(group => group.standing.failures == 0), :clear),
  }
}

fn count(groups: [Group], status: Status) -> Int {
  groups.sum(group => if group.standing.status() == status { group.boards } else { 0 })
}
