// When a season starts, and which one a sale is in. Each cooperative numbers its own seasons, from
// 1, and only the sales in its current one count toward coverage. Its next starts when:
// - the officer starts its valley's next season;
// - its valley has planted and gets a date that hasn't passed, with `new_season: true`; or
// - it moves to another valley, with `new_season: true`.
//
// An entry is in the current season, unless it's a sale that gives another. Once a sale is voided
// after its season has ended, only the clerk knows whether the next sale of that product is its
// correction or a new one. So that sale has to give its season, which `stock.needs_season` records.
import error
import time { Date }
import server/db { Tx }
import server/row
import ./access { Keeper, Officer }
import ./survey

// ## When a season starts

// This can't be undone, so it's refused before planting, which also refuses a repeat.
pub fn start_in_valley(officer: Officer, edit tx: Tx, valley_id: Int, from: Date, to: Date) {
  today = survey.today()
  if today <= from {
    fail error.conflict("this season's planting date hasn't passed", code: "not_planted")
  }

  if to < today {
    fail error.with_field(error.bad_request("that date has passed"), "plants_on")
  }

  start(officer, edit tx, cooperatives_in(edit tx, valley_id))
}

// For a valley that's being given a planting date, which may be the one that it has.
pub fn follow_date(
  officer: Officer,
  edit tx: Tx,
  valley_id: Int,
  from: Date,
  to: Date,
  new_season: Bool?,
) {
  if from < survey.today() <= to {
    start_or_keep(officer, edit tx, cooperatives_in(edit tx, valley_id), new_season)
  } else {
    refuse_to_start(new_season, "it needs a change from a date that has passed to one that hasn't")
  }
}

// For a cooperative that's being given a valley, which may be the one that it's in.
pub fn follow_move(
  officer: Officer,
  edit tx: Tx,
  cooperative_id: Int,
  from_valley: Int,
  to_valley: Int,
  new_season: Bool?,
) {
  if from_valley != to_valley {
    start_or_keep(officer, edit tx, [cooperative_id], new_season)
  } else {
    refuse_to_start(new_season, "it needs a change of valley")
  }
}

// For cooperatives that are getting another planting date. Only the officer knows whether that's a
// new season or a correction, so sales that count never go with them unless the officer says.
fn start_or_keep(officer: Officer, edit tx: Tx, ids: [Int], new_season: Bool?) {
  if new_season is none and have_sales(officer, edit tx, ids) {
    fail error.conflict(
      "it has sales this season, so set new_season: true to stop counting them, or false to keep them",
      code: "season_unclear",
    )
  }

  if new_season == true { start(officer, edit tx, ids) }
}

// No other change can start a season, so the officer mustn't be left thinking that it has.
fn refuse_to_start(new_season: Bool?, why: error.Sentence) {
  if new_season == true { fail error.with_field(error.bad_request(why), "new_season") }
}

// Bags that these cooperatives have sold stop counting. Unsold bags and crop areas carry over.
fn start(officer: Officer, edit tx: Tx, ids: [Int]) {
  tx.execute(
    "update {access.writable_cooperatives(officer)} set season = season + 1 where id = any({ids})"
  )
  tx.execute("update {access.all_stock(officer)} set sold = 0 where cooperative_id = any({ids})")
}

fn have_sales(officer: Officer, edit tx: Tx, ids: [Int]) -> Bool {
  sold =
    tx.all<Int>("select sold from {access.all_stock(officer)} where cooperative_id = any({ids})")
  sold.any(bags => bags > 0)
}

fn cooperatives_in(edit tx: Tx, valley_id: Int) -> List<Int> {
  tx.all<Int>("select id from {access.cooperatives()} where valley_id = {valley_id}")
}

// ## Which season a sale is in

// The season that an entry is in, and whether that's still its cooperative's current one.
pub data Season { number: Int, is_current: Bool }

// Returns the season for a new entry, which may have `given` one. A sale that gives one ends the
// asking, unless it's then refused, since that rolls this back.
pub fn enter(keeper: Keeper, edit tx: Tx, product_id: Int, is_sale: Bool, given: Int?) -> Season {
  current = current_season(keeper, edit tx)
  if given is some(number) {
    if not is_sale {
      fail error.with_field(error.bad_request("only a sale can have one"), "season")
    }

    if not (1 <= number <= current) {
      fail error.with_field(error.bad_request("it must be 1 to {current}"), "season")
    }

    set_needs_season(keeper, edit tx, product_id, false)
    return Season { number, is_current: number == current }
  }

  if is_sale and needs_season(keeper, edit tx, product_id) {
    fail error.conflict(
      "an earlier season's sale was voided, so set season for this sale: the current one is {current}",
      code: "season_unclear",
    )
  }

  Season { number: current, is_current: true }
}

// Returns the season of an entry that's being voided. A sale whose season has ended starts the
// asking.
pub fn void(keeper: Keeper, edit tx: Tx, product_id: Int, is_sale: Bool, number: Int) -> Season {
  is_current = number == current_season(keeper, edit tx)
  if is_sale and not is_current { set_needs_season(keeper, edit tx, product_id, true) }
  Season { number, is_current }
}

fn current_season(keeper: Keeper, edit tx: Tx) -> Int {
  row.required(
    tx.one<Int>("select season from {access.cooperatives()} where id = {keeper.cooperative_id}")
  )
}

fn needs_season(keeper: Keeper, edit tx: Tx, product_id: Int) -> Bool {
  tx.one<Bool>(
    "select needs_season from {access.own_stock(keeper)} where product_id = {product_id}"
  ) == true
}

// A product that the cooperative has never had has no row to set, and no sale to ask about.
fn set_needs_season(keeper: Keeper, edit tx: Tx, product_id: Int, is_needed: Bool) {
  tx.execute("""
    update {access.own_stock(keeper)} set needs_season = {is_needed} where product_id = {product_id}
    """)
}
