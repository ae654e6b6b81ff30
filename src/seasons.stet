// When a season starts. Each cooperative numbers its own seasons, from 1, and only the sales in its
// current one count toward coverage. Its next starts when:
// - the officer starts its valley's next season;
// - its valley has planted and gets a date that hasn't passed, with `new_season: true`; or
// - it moves to another valley, with `new_season: true`.
import error
import time { Date }
import server/db { Tx }
import ./access { Officer }
import ./survey

// ## When a season starts

// This can't be undone, so it's refused before planting, which also refuses a repeat.
pub fn start_in_valley(officer: Officer, edit tx: Tx, valley_id: Int, from: Date, to: Date) {
  today = survey.today()
  if today <= from {
    fail error.conflict("this season's planting date hasn't passed", code: "not_planted")
  }

  if to < today {
    fail error.with_field(error.bad_request("that date has passed"), "plants_on")
  }

  start(officer, edit tx, cooperatives_in(edit tx, valley_id))
}

// For a valley that's being given a planting date, which may be the one that it has.
pub fn follow_date(
  officer: Officer,
  edit tx: Tx,
  valley_id: Int,
  from: Date,
  to: Date,
  new_season: Bool?,
) {
  if from < survey.today() <= to {
    start_or_keep(officer, edit tx, cooperatives_in(edit tx, valley_id), new_season)
  } else {
    refuse_to_start(new_season, "it needs a change from a date that has passed to one that hasn't")
  }
}

// For a cooperative that's being given a valley, which may be the one that it's in.
pub fn follow_move(
  officer: Officer,
  edit tx: Tx,
  cooperative_id: Int,
  from_valley: Int,
  to_valley: Int,
  new_season: Bool?,
) {
  if from_valley != to_valley {
    start_or_keep(officer, edit tx, [cooperative_id], new_season)
  } else {
    refuse_to_start(new_season, "it needs a change of valley")
  }
}

// For cooperatives that are getting another planting date. Only the officer knows whether that's a
// new season or a correction, so sales that count never go with them unless the officer says.
fn start_or_keep(officer: Officer, edit tx: Tx, ids: [Int], new_season: Bool?) {
  if new_season is none and have_sales(officer, edit tx, ids) {
    fail error.conflict(
      "it has sales this season, so set new_season: true to stop counting them, or false to keep them",
      code: "season_unclear",
    )
  }

  if new_season == true { start(officer, edit tx, ids) }
}

// No other change can start a season, so the officer mustn't be left thinking that it has.
fn refuse_to_start(new_season: Bool?, why: error.Sentence) {
  if new_season == true { fail error.with_field(error.bad_request(why), "new_season") }
}

// Bags that these cooperatives have sold stop counting. Unsold bags and crop areas carry over.
fn start(officer: Officer, edit tx: Tx, ids: [Int]) {
  tx.execute(
    "update {access.writable_cooperatives(officer)} set season = season + 1 where id = any({ids})"
  )
  tx.execute("update {access.all_stock(officer)} set sold = 0 where cooperative_id = any({ids})")
}

fn have_sales(officer: Officer, edit tx: Tx, ids: [Int]) -> Bool {
  sold =
    tx.all<Int>("select sold from {access.all_stock(officer)} where cooperative_id = any({ids})")
  sold.any(bags => bags > 0)
}

fn cooperatives_in(edit tx: Tx, valley_id: Int) -> List<Int> {
  tx.all<Int>("select id from {access.cooperatives()} where valley_id = {valley_id}")
}
