// Reads the state of the district, for the rules in district.stet to work on.
import json { Json }
import settings
import sql { Row }
import time { Date }
import zone { Zone }
import server/db { Tx }
import server/http
import server/row_ids { Id }
import ./access { Announcements, Officer }
import ./district { Allocation, Cooperative, Holding, Offer }
import ./forecast { Forecast, Outstanding }
import ./nutrients { CropArea }

// For a route that reads the whole district. Dividing the largest lot takes about 100 ms, which is
// too near the usual limit for a slow machine.
pub const limits = http.Options { cpu: 5s }

// The date in the district's own time zone.
pub fn today() -> Date { settings.Given<Zone>.get().to_local(Clock.now()).date }

// All that a division or a report goes by, as one transaction saw it.
pub data Survey { today: Date, cooperatives: List<Cooperative>, outstanding: List<Outstanding> }

pub fn read(officer: Officer, edit tx: Tx, today: Date) -> Survey {
  Survey {
    today,
    cooperatives: cooperatives(officer, edit tx, today),
    outstanding: outstanding(officer, edit tx),
  }
}

// This divides every announcement, so keep its result if it's needed twice.
pub fn Survey.forecast(self) -> Forecast { forecast.of(@outstanding, @cooperatives, @today) }

// Divides an offer of bags from the depot.
pub fn Survey.allocate(self, offer: Offer) -> List<Allocation> {
  district.allocate(offer, @cooperatives, @forecast(), @today)
}

// Takes a lot that isn't saved off the announcement that it names, if any.
pub fn Survey.suppose_lot(edit self, announcement_id: Int?, bags: Size) {
  @outstanding = forecast.after_lot(@outstanding, announcement_id, bags)
}

// ## Cooperatives

// stet tries a statement with every fragment of a type, so this one has a type of its own.
pub type Lateness {}

// Whether any bags that `shipment` has on the road are late, where `valley` is its receiver's.
pub fn is_late(today: Date) -> sql.Fragment<Lateness> {
  "(shipment.due_on < {today} or shipment.due_on > valley.plants_on)"
}

data AreaRow is Row { cooperative_id: Int, area: CropArea }
data HoldingRow is Row { cooperative_id: Int, holding: Holding }

// Returns every cooperative, oldest first, with its crops and its bags.
pub fn cooperatives(officer: Officer, edit tx: Tx, today: Date) -> List<Cooperative> {
  var all = tx.all<Cooperative>("""
    select cooperative.*, valley.plants_on
    from {access.cooperatives()} join {access.valleys()} on valley.id = cooperative.valley_id
    order by cooperative.id
    """)
  areas = tx.all<AreaRow>("""
    select * from {access.all_areas(officer)} join {access.crops()} on crop.id = crop_area.crop_id
    """)
  holdings = tx.all<HoldingRow>("""
    select stock.*, product.*, road.*
    from {access.all_stock(officer)}
      join {access.products()} on product.id = stock.product_id
      join {access.cooperatives()} on cooperative.id = stock.cooperative_id
      join {access.valleys()} on valley.id = cooperative.valley_id
      cross join lateral (
        select coalesce(sum(shipment.in_transit), 0)::bigint as in_transit,
          coalesce(sum(shipment.in_transit) filter (where {is_late(today)}), 0)::bigint as late
        from {access.all_shipments(officer)}
        where shipment.cooperative_id = stock.cooperative_id
          and shipment.product_id = stock.product_id) as road
    order by stock.product_id
    """)

  var positions = Map<Int, Int>()
  for at, cooperative in all { positions[cooperative.id] = at }

  for row in areas { all[positions[row.cooperative_id]].areas.push(row.area) }

  for row in holdings {
    all[positions[row.cooperative_id]].holdings.push(row.holding)
  }

  all
}

// ## Announcements

pub data Announcement is Json, Row {
  id: Id<Announcements>,
  reference: Text,
  product_id: Int,
  bags: Int,
  expected_on: Date,
  outstanding: Size,  // of its bags, those that have yet to reach the depot
}

pub fn announcements(officer: Officer) -> sql.Rows<Announcement> {
  """
    select announcement.*, greatest(0, announcement.bags - (
      select coalesce(sum(lot.bags), 0)::bigint
      from {access.lots(officer)} where lot.announcement_id = announcement.id)) as outstanding
    from {access.announcements(officer)}
    """
}

// Returns the announcements that have bags outstanding, overdue or not.
fn outstanding(officer: Officer, edit tx: Tx) -> List<Outstanding> {
  tx.all<Outstanding>("""
    select announcement.id as announcement_id, announcement.outstanding as bags,
      announcement.expected_on, product.*
    from {announcements(officer)}
      join {access.products()} on product.id = announcement.product_id
    where announcement.outstanding > 0
    """)
}
