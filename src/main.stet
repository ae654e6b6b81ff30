// Divides fertilizer lots among a district's cooperatives. Any number of copies can share the
// database. NOTES.md lists the rules that must always hold, and README.md says what checks each.

import cores
import keys
import settings
import system
import zone
import server/config
import server/db { Db, Tx }
import server/http
import ./access { Login, Role }
import ./accounts
import ./announcements
import ./areas
import ./catalog
import ./cooperatives
import ./database
import ./dispatch
import ./forecast
import ./lots
import ./recalls
import ./reports
import ./rules
import ./shipments
import ./stock
import ./survey
import ./transfers
import ./valleys

// Whichever route sends bags, they're a fair division of an offer of that product, given the
// cooperatives and the announcements as they were read in the same transaction. A cooperative's
// have to be spare.
claim before dispatch.put_on_road(_, _, source, product_id, allocations, today) inside db.change {
  last survey.today returned day
    and day == today
    and last survey.cooperatives returned all
    and last survey.outstanding returned outstanding
    and last forecast.of returned expected
    and rules.is_forecast(expected.by_announcement, outstanding, all, today)
    and last dispatch.offer(_, product_id, _, _) returned offer
    and match source {
      :lot(_) => offer.days_to_depot == 0
        and rules.is_fair(allocations, offer, all, expected.by_announcement, today)
      :cooperative(id) => rules.is_fair_transfer(
        allocations, id, product_id, offer, all, expected.by_announcement, today,
      )
    }
}

// Whichever route undoes a recall, the bags are at the depot or are spare, as read in the same
// transaction.
claim before recalls.put_back_on_road(_, _, shipment) inside db.change {
  if shipment.lot_id is some(id) {
    last lots.find_lot(_, _, id) returned lot and shipment.recalled <= lot.at_depot
  }
}

claim before recalls.put_back_on_road(_, _, shipment) inside db.change {
  if shipment.giver_id is some(id) {
    last survey.today returned today
      and last survey.cooperatives returned all
      and rules.has_spare(id, shipment.product_id, shipment.recalled, all, today)
  }
}

// No route can go around those, since nothing else has the shipments to write to.
claim never uses access.writable_shipments except [
  dispatch.put_on_road,
  recalls.recall,
  recalls.put_back_on_road,
]

claim never uses access.incoming_shipments except [stock.product_of, stock.move_bags]

fn add_routes(edit router: http.Router<Login>) {
  valleys.add_routes(edit router)
  catalog.add_routes(edit router)
  cooperatives.add_routes(edit router)
  accounts.add_routes(edit router)
  areas.add_routes(edit router)
  stock.add_routes(edit router)
  shipments.add_routes(edit router)
  recalls.add_routes(edit router)
  router.with(survey.limits, group => {
    announcements.add_routes(edit group)
    lots.add_routes(edit group)
    transfers.add_routes(edit group)
    reports.add_routes(edit group)
  })

  router.health("/healthz", () => true)
}

// HOSTS lists the names that the server answers to, DATABASE_URL names the database, and TZ is the
// district's time zone.
fn main() {
  system.private_file_modes()  // so that this machine's other users can't read what it saves
  host = settings.host("HOST") else "127.0.0.1"
  port = settings.port("PORT") else 8080
  admin_token = Keys.get("ADMIN_TOKEN") else fail config.invalid("ADMIN_TOKEN", "it isn't set")
  if not keys.has_min_size(admin_token, 16) {
    fail config.invalid("ADMIN_TOKEN", "it's under 16 bytes, so it could be guessed")
  }

  district_zone = zone.local(system.time_zone())
  http_config = http.Config { max_body: 65_536, staff_role: Int(Role.officer) }

  // Check the settings first, since a migration can't be undone.
  http_config.validate(host)

  // Transactions behave as if they ran one at a time, across all copies of the server. So what a
  // handler has checked is still true when it commits.
  var opened = db.open_from_settings(db.all_serializable())
  opened.migrate<database.Migrations>()

  cores.each(config.core_count(port), _ => {
    with Db = opened, settings.Given = settings.give(district_zone) {
      http.serve(
        host,
        port,
        http_config,
        request => access.sign_in(request, admin_token),
        http.json_errors,
        add_routes,
      )
    }
  })
}
