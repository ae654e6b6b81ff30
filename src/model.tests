// A slow, plain district, written from the spec and the notes, for the server to be compared with.
// It calls none of the program's code, and keeps no totals: it adds up its records each time.
// Amounts are grams, and an id is one more than a position in its list.
import json { Json }
import time { Date }

pub type Element = nitrogen | phosphorus
pub type Kind = received | lost | brought_in | sold | damaged
pub type Tenths = Decimal(1)
pub type Area = Decimal(2)
type Kg = Decimal(3)

// Each pair is of nitrogen and then phosphorus.
pub data Product { bag_kg: Int, percent: [Tenths; 2] }
pub data Crop { kg_per_ha: [Tenths; 2] }

// `hectares` has an area for each crop, if it has been entered.
pub data Grower { valley_id: Int, travel_days: Int, hectares: [Area?; 2], season: Int = 1 }

pub data Entry {
  grower_id: Int,
  kind: Kind,
  product_id: Int,
  truck_id: Int? = none,
  bags: Int,
  is_void: Bool = false,
  season: Int? = none,  // It's filled in when the entry is recorded.
}

fn Entry.is_of_same_stock(self, other: Entry) -> Bool {
  @grower_id == other.grower_id and @product_id == other.product_id
}

pub data Announcement { product_id: Int, bags: Int, expected_on: Date }

// These have the fields of the server's replies.
pub data Lot is Json { id: Int, product_id: Int, bags: Int, at_depot: Int, announcement_id: Int? }
pub data Share is Json { cooperative_id: Int, bags: Int, due_on: Date }

pub data Truck is Json {
  id: Int,
  lot_id: Int?,
  giver_id: Int?,
  cooperative_id: Int,
  product_id: Int,
  bags: Int,
  in_transit: Int,
  recalled: Int,
  sent_on: Date,
  due_on: Date,
}

pub data District {
  today: Date,
  products: List<Product>,
  crops: List<Crop>,
  plants_on: List<Date>,  // for each valley
  growers: List<Grower> = [],
  lots: List<Lot> = [],
  announcements: List<Announcement> = [],
  trucks: List<Truck> = [],
  entries: List<Entry> = [],
  to_correct: List<Entry> = [],  // sales that were voided after their season, with none since
}

// Starts with urea and DAP, and maize and beans.
pub fn with_catalog(today: Date, plants_on: [Date]) -> District {
  District {
    today,
    products: [Product { bag_kg: 50, percent: [46, 0] }, Product { bag_kg: 50, percent: [18, 46] }],
    crops: [Crop { kg_per_ha: [92, 46] }, Crop { kg_per_ha: [10.5, 30.1] }],
    plants_on,
  }
}

pub fn later(date: Date, days: Int) -> Date { date.plus_days(days) else panic("it's near today") }

// ## Amounts

pub fn District.grower_ids(self) -> List<Int> { List.filled_by(@growers.size, at => at + 1) }
fn District.planting(self, id: Int) -> Date { @plants_on[@growers[id - 1].valley_id - 1] }
pub fn District.has_planted(self, id: Int) -> Bool { @planting(id) < @today }

fn District.growers_in(self, valley_id: Int) -> List<Int> {
  @grower_ids().filter(id => @growers[id - 1].valley_id == valley_id)
}

fn District.in_bag(self, product_id: Int, element: Element) -> Int {
  product = @products[product_id - 1]
  product.bag_kg * 1_000 * product.percent[Int(element)].units / 1_000
}

fn District.has_areas(self, id: Int) -> Bool {
  @growers[id - 1].hectares.any(area => area is not none)
}

fn District.need(self, id: Int, element: Element) -> Int {
  [0, 1].sum(
    crop => (@growers[id - 1].hectares[crop]?.units else 0)
      * @crops[crop].kg_per_ha[Int(element)].units
  )
}

fn District.entries_of(self, id: Int, product_id: Int) -> List<Entry> {
  @entries.filter(
    each => each.grower_id == id and each.product_id == product_id and not each.is_void
  )
}

pub fn District.on_hand(self, id: Int, product_id: Int) -> Int {
  recorded = @entries_of(id, product_id).sum(entry => match entry.kind {
    :received | :brought_in => entry.bags
    :sold | :damaged => -entry.bags
    :lost => 0
  })

  given = @trucks.filter(truck => truck.giver_id == id and truck.product_id == product_id)
  recorded - given.sum(truck => truck.bags - truck.recalled)
}

pub fn District.sold(self, id: Int, product_id: Int) -> Int {
  @entries_of(id, product_id)
    .filter(entry => entry.kind == :sold and entry.season == @growers[id - 1].season)
    .sum(entry => entry.bags)
}

pub fn District.has_sales(self, id: Int) -> Bool {
  [1, 2].any(product_id => @sold(id, product_id) > 0)
}

fn District.coming(self, id: Int, product_id: Int) -> Int {
  @trucks
    .filter(truck => truck.cooperative_id == id and truck.product_id == product_id)
    .sum(truck => truck.in_transit)
}

pub fn District.late_on(self, truck: Truck) -> Int {
  if @today <= truck.due_on <= @planting(truck.cooperative_id) { 0 } else { truck.in_transit }
}

fn District.late(self, id: Int, product_id: Int) -> Int {
  @trucks
    .filter(truck => truck.cooperative_id == id and truck.product_id == product_id)
    .sum(truck => @late_on(truck))
}

fn District.grams(self, element: Element, bags_of: fn(Int) -> Int) -> Int {
  [1, 2].sum(product_id => bags_of(product_id) * @in_bag(product_id, element))
}

fn District.lacks(self, id: Int, element: Element) -> Int {
  has = @grams(element, each => @on_hand(id, each) + @sold(id, each) + @coming(id, each))
  @need(id, element) - has
}

fn District.can_spare(self, id: Int, product_id: Int, bags: Int) -> Bool {
  if bags > @on_hand(id, product_id) { return false }
  if @has_planted(id) { return true }
  @has_areas(id) and Element.all.all(element => {
    lost = bags * @in_bag(product_id, element)
    has = @grams(element, each => @on_hand(id, each) + @sold(id, each))
    lost == 0 or has - lost >= @need(id, element)
  })
}

// ## Announcements

fn District.outstanding(self, id: Int) -> Int {
  come = @lots.filter(lot => lot.announcement_id == id).sum(lot => lot.bags)
  max(@announcements[id - 1].bags - come, 0)
}

// The bags that are expected from each announcement.
fn District.expected_shares(self) -> List<List<Share>> {
  var plan = @announcements.map(_ => List<Share>())
  ids = List.filled_by(@announcements.size, at => at + 1)
  for id in ids.sorted_by(each => (-@announcements[each - 1].expected_on.day_number(), each)) {
    Announcement { product_id, expected_on, .. } = @announcements[id - 1]
    if expected_on < @today { continue }
    element = @main_element(product_id)
    expected = @grower_ids().map(grower_id => @expects(plan, grower_id, element))
    shares = @hand_out(product_id, @outstanding(id), element, expected_on, expected)
    plan[id - 1] = shares.filter(share => share.bags > 0)
  }

  plan
}

fn District.expects(self, plan: [List<Share>], id: Int, element: Element) -> Int {
  var grams = 0
  for at, shares in plan {
    for share in shares {
      if share.cooperative_id == id {
        grams += share.bags * @in_bag(@announcements[at].product_id, element)
      }
    }
  }

  grams
}

pub data Notice is Json {
  id: Int,
  product_id: Int,
  bags: Int,
  expected_on: Date,
  outstanding: Int,
  is_overdue: Bool,
  allocations: List<Share>,
}

pub fn District.notices(self) -> List<Notice> {
  plan = @expected_shares()
  List.filled_by(@announcements.size, at => {
    Announcement { product_id, bags, expected_on } = @announcements[at]
    outstanding = @outstanding(at + 1)
    is_overdue = outstanding > 0 and expected_on < @today
    Notice {
      id: at + 1,
      product_id,
      bags,
      expected_on,
      outstanding,
      is_overdue,
      allocations: plan[at],
    }
  })
}

// ## Dividing

fn District.main_element(self, product_id: Int) -> Element {
  has_more_nitrogen = @in_bag(product_id, :nitrogen) > @in_bag(product_id, :phosphorus)
  if has_more_nitrogen { :nitrogen } else { :phosphorus }
}

// Hands out bags one by one, and returns every grower's share. `extra` is the grams that each is
// taken to have, besides its own.
fn District.hand_out(
  self,
  product_id: Int,
  bags: Int,
  element: Element,
  at_depot_on: Date,
  extra: [Int],
) -> List<Share> {
  var lacks = @grower_ids().map(id => @lacks(id, element) - extra[id - 1])
  var shares = @grower_ids().map(id => {
    Share { cooperative_id: id, bags: 0, due_on: later(at_depot_on, @growers[id - 1].travel_days) }
  })

  for _ in 0..bags {
    neediest = @grower_ids()
        .filter(id => lacks[id - 1] > 0 and shares[id - 1].due_on <= @planting(id))
        .min_by(id => (-F64(lacks[id - 1]) / F64(@need(id, element)), @planting(id), id))
      else break
    shares[neediest - 1].bags += 1
    lacks[neediest - 1] -= @in_bag(product_id, element)
  }

  shares
}

// Divides real bags, from the depot or from a giver.
pub fn District.divide(
  self,
  giver_id: Int?,
  product_id: Int,
  bags: Int,
  chosen: Element? = none,
) -> List<Share> {
  element = chosen else @main_element(product_id)
  at_depot_on = later(@today, if giver_id is some(id) { @growers[id - 1].travel_days } else { 0 })
  plan = @expected_shares()
  expected = @grower_ids().map(id => @expects(plan, id, element))
  var shares = @hand_out(product_id, bags, element, at_depot_on, expected)

  left = bags - shares.sum(share => share.bags)
  given = shares.map(share => share.bags * @in_bag(product_id, element))
  for at, more in @hand_out(product_id, left, element, at_depot_on, given) {
    shares[at].bags += more.bags
  }

  shares.filter(share => share.bags > 0)
}

pub fn District.send(edit self, lot_id: Int?, giver_id: Int?, product_id: Int, shares: [Share]) {
  for share in shares {
    Share { cooperative_id, bags, due_on } = share
    @trucks.push(Truck {
      id: @trucks.size + 1,
      lot_id,
      giver_id,
      cooperative_id,
      product_id,
      bags,
      in_transit: bags,
      recalled: 0,
      sent_on: @today,
      due_on,
    })

    if lot_id is some(id) { @lots[id - 1].at_depot -= bags }
  }
}

// ## What people do
// Each returns "done", or else the code of its refusal or the field that's at fault.

pub fn District.announce(edit self, announcement: Announcement) -> Text {
  if not (@today <= announcement.expected_on <= later(@today, 365)) { return "expected_on" }
  @announcements.push(announcement)
  "done"
}

pub fn District.amend(edit self, id: Int, bags: Int?, expected_on: Date?) -> Text {
  if expected_on is some(date) {
    if not (@today <= date <= later(@today, 365)) { return "expected_on" }
    @announcements[id - 1].expected_on = date
  }

  if bags is some(count) { @announcements[id - 1].bags = count }
  "done"
}

pub fn District.add_lot(
  edit self,
  product_id: Int,
  bags: Int,
  chosen: Element?,
  announcement_id: Int?,
) -> Text {
  if chosen is some(element) and @in_bag(product_id, element) == 0 { return "nutrient" }
  if announcement_id is some(id) and @announcements.get(id - 1)?.product_id != product_id {
    return "announcement_id"
  }

  @lots.push(Lot { id: @lots.size + 1, product_id, bags, at_depot: bags, announcement_id })
  @divide_rest(@lots.size, chosen)
}

pub fn District.divide_rest(edit self, lot_id: Int, chosen: Element?) -> Text {
  Lot { product_id, at_depot, .. } = @lots[lot_id - 1]
  if chosen is some(element) and @in_bag(product_id, element) == 0 { return "nutrient" }
  @send(lot_id, none, product_id, @divide(none, product_id, at_depot, chosen))
  "done"
}

pub fn District.recount(edit self, lot_id: Int, bags: Int) -> Text {
  edit lot = @lots[lot_id - 1]
  sent = lot.bags - lot.at_depot
  if bags < sent { return "already_sent" }
  lot.bags = bags
  lot.at_depot = bags - sent
  "done"
}

pub fn District.transfer(
  edit self,
  giver_id: Int,
  product_id: Int,
  bags: Int,
  chosen: Element?,
) -> Text {
  if chosen is some(element) and @in_bag(product_id, element) == 0 { return "nutrient" }
  if not @can_spare(giver_id, product_id, bags) { return "not_spare" }
  shares = @divide(giver_id, product_id, bags, chosen)
  @send(none, giver_id, product_id, shares)
  if shares.is_empty() { "no_receiver" } else { "done" }
}

pub fn District.recall(edit self, truck_id: Int) -> Text {
  edit truck = @trucks[truck_id - 1]
  bags = replace(edit truck.in_transit, 0)
  truck.recalled += bags
  if truck.lot_id is some(id) { @lots[id - 1].at_depot += bags }
  if bags == 0 { "not_in_transit" } else { "done" }
}

pub fn District.restore(edit self, truck_id: Int) -> Text {
  Truck { lot_id, giver_id, product_id, recalled, .. } = @trucks[truck_id - 1]
  if recalled == 0 { return "not_recalled" }
  if giver_id is some(id) {
    if recalled > @on_hand(id, product_id) { return "not_on_hand" }
    if not @can_spare(id, product_id, recalled) { return "not_spare" }
  }

  if lot_id is some(id) {
    if recalled > @lots[id - 1].at_depot { return "not_at_depot" }
    @lots[id - 1].at_depot -= recalled
  }

  @trucks[truck_id - 1].in_transit += recalled
  @trucks[truck_id - 1].recalled = 0
  "done"
}

pub fn District.record(edit self, entry: Entry) -> Text {
  (current, is_sale) = (@growers[entry.grower_id - 1].season, entry.kind == :sold)
  if entry.season is some(season) {
    if not is_sale or season < 1 or season > current { return "season" }
  } else if is_sale and @to_correct.any(sale => sale.is_of_same_stock(entry)) {
    return "season_unclear"
  }

  if entry.truck_id is some(id) {
    if entry.bags > @trucks[id - 1].in_transit { return "not_in_transit" }
    @trucks[id - 1].in_transit -= entry.bags
  }

  if entry.kind is :sold | :damaged and entry.bags > @on_hand(entry.grower_id, entry.product_id) {
    return "not_on_hand"
  }

  if is_sale { @to_correct.retain(sale => not sale.is_of_same_stock(entry)) }
  @entries.push(Entry { ..entry, season: entry.season else current })
  "done"
}

pub fn District.void(edit self, entry_id: Int) -> Text {
  entry = @entries[entry_id - 1]
  if entry.is_void { return "already_void" }
  if entry.kind is :received | :brought_in
      and entry.bags > @on_hand(entry.grower_id, entry.product_id) {
    return "not_on_hand"
  }

  @entries[entry_id - 1].is_void = true
  if entry.kind == :sold and entry.season != @growers[entry.grower_id - 1].season {
    @to_correct.push(entry)
  }

  if entry.truck_id is some(id) { @trucks[id - 1].in_transit += entry.bags }
  "done"
}

pub fn District.start_season(edit self, valley_id: Int, plants_on: Date) -> Text {
  if @plants_on[valley_id - 1] >= @today { return "not_planted" }
  if plants_on < @today { return "plants_on" }
  @plants_on[valley_id - 1] = plants_on
  for id in @growers_in(valley_id) { @growers[id - 1].season += 1 }

  "done"
}

pub fn District.change_date(edit self, valley_id: Int, plants_on: Date, new_season: Bool?) -> Text {
  if @plants_on[valley_id - 1] < @today and plants_on >= @today {
    if new_season == true { return @start_season(valley_id, plants_on) }
    if new_season is none and @growers_in(valley_id).any(id => @has_sales(id)) {
      return "season_unclear"
    }
  }

  if new_season == true { return "new_season" }
  @plants_on[valley_id - 1] = plants_on
  "done"
}

pub fn District.move(
  edit self,
  id: Int,
  valley_id: Int,
  travel_days: Int,
  new_season: Bool?,
) -> Text {
  stays = @growers[id - 1].valley_id == valley_id
  if stays and new_season == true { return "new_season" }
  if not stays and @has_sales(id) and new_season is none { return "season_unclear" }

  @growers[id - 1] = Grower { ..@growers[id - 1], valley_id, travel_days }
  if new_season == true { @growers[id - 1].season += 1 }
  "done"
}

// ## The coverage report

pub data Figures is Json {
  percent: Tenths?,
  expected_percent: Tenths?,
  expected_kg: Kg,
  need_kg: Kg,
  short_kg: Kg,
  on_hand_kg: Kg,
  sold_kg: Kg,
  in_transit_kg: Kg,
  late_kg: Kg,
}

pub data GrowerReport is Json { id: Int, nitrogen: Figures, phosphorus: Figures }

pub data ValleyReport is Json {
  id: Int,
  plants_on: Date,
  days_to_planting: Int,
  nitrogen: Figures,
  phosphorus: Figures,
  without_areas: List<Int>,
  cooperatives: List<GrowerReport>,
}

fn percent(need: Int, short: Int) -> Tenths? {
  if need == 0 { none } else { Tenths.units(1_000 - (1_000 * short).ceil_div(need)) }
}

fn District.figures(self, ids: [Int], element: Element) -> Figures {
  need = ids.sum(id => @need(id, element))
  short = ids.sum(id => max(@lacks(id, element), 0))
  plan = @expected_shares()
  still_short = ids.sum(id => max(@lacks(id, element) - @expects(plan, id, element), 0))
  Figures {
    percent: percent(need, short),
    expected_percent: percent(need, still_short),
    expected_kg: Kg.units(ids.sum(id => @expects(plan, id, element))),
    need_kg: Kg.units(need),
    short_kg: Kg.units(short),
    on_hand_kg: Kg.units(ids.sum(id => @grams(element, each => @on_hand(id, each)))),
    sold_kg: Kg.units(ids.sum(id => @grams(element, each => @sold(id, each)))),
    in_transit_kg: Kg.units(ids.sum(id => @grams(element, each => @coming(id, each)))),
    late_kg: Kg.units(ids.sum(id => @grams(element, each => @late(id, each)))),
  }
}

pub fn District.coverage(self) -> List<ValleyReport> {
  var valleys = List<ValleyReport>()
  for at, plants_on in @plants_on {
    ids = @growers_in(at + 1)
    valleys.push(ValleyReport {
      id: at + 1,
      plants_on,
      days_to_planting: plants_on.day_number() - @today.day_number(),
      nitrogen: @figures(ids, :nitrogen),
      phosphorus: @figures(ids, :phosphorus),
      without_areas: ids.filter(id => not @has_areas(id)),
      cooperatives: ids.map(id => {
        GrowerReport {
          id,
          nitrogen: @figures([id], :nitrogen),
          phosphorus: @figures([id], :phosphorus),
        }
      }),
    })
  }

  valleys.sorted_by(valley => valley.plants_on)
}

// ## Suggested transfers

pub data Advice is Json {
  cooperative_id: Int,
  product_id: Int,
  spare_bags: Int,
  bags: Int,
  allocations: List<Share>,
}

// Tries each transfer in a copy of the district, as an officer with time to spare might.
pub fn District.advise(self) -> List<Advice> {
  var trial = copy self, advice = List<Advice>()
  for id in @grower_ids().sorted_by(each => (@planting(each), each)) {
    for product_id in [1, 2] {
      var spare_bags = 0
      while trial.can_spare(id, product_id, spare_bags + 1) { spare_bags += 1 }

      allocations = trial.divide(id, product_id, spare_bags)
      if allocations.is_empty() { continue }
      trial.send(none, id, product_id, allocations)
      bags = allocations.sum(share => share.bags)
      advice.push(Advice { cooperative_id: id, product_id, spare_bags, bags, allocations })
    }
  }

  advice
}

// ## Lots that could still help

pub data LotAdvice is Json {
  lot_id: Int,
  product_id: Int,
  at_depot: Int,
  bags: Int,
  allocations: List<Share>,
}

pub fn District.advise_on_lots(self) -> List<LotAdvice> {
  var advice = List<LotAdvice>()
  for lot in @lots {
    Lot { id: lot_id, product_id, at_depot, .. } = lot
    allocations = @divide(none, product_id, at_depot)
    bags = allocations.sum(share => share.bags)
    if bags > 0 {
      advice.push(LotAdvice { lot_id, product_id, at_depot, bags, allocations })
    }
  }

  advice
}
