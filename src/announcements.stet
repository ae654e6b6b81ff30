// Lots that the officer has been told of, and that haven't all come.
import error
import format { Flat }
import json { Json }
import time { Date }
import server/db { Page, Tx }
import server/http { Created }
import server/row
import server/verbs { Verbs }
import ./access { Login, Officer }
import ./district { Allocation }
import ./exact
import ./fields { Bags, Count, Name, Paging }
import ./survey { Announcement }

pub fn add_routes(edit router: http.Router<Login>) {
  router.query("GET /announcements", list_announcements)
  router.change("POST /announcements", add_announcement)
  router.change("PATCH /announcements/:id", change_announcement)
}

// An announcement as it stands today.
data Standing is Json {
  announcement: Flat<Announcement>,
  is_overdue: Bool,
  allocations: List<Allocation>,
}

fn standings(officer: Officer, edit tx: Tx, shown: [Announcement], today: Date) -> List<Standing> {
  expected = survey.read(officer, edit tx, today).forecast()
  shown.map(each => Standing {
    announcement: Flat(each),
    is_overdue: each.outstanding > 0 and each.expected_on < today,
    allocations: expected.allocations(each.id.value),
  })
}

fn find_announcement(officer: Officer, edit tx: Tx, id: Int) -> Announcement {
  error.found(tx.find<Announcement>(survey.announcements(officer), id))
}

fn find_standing(officer: Officer, edit tx: Tx, id: Int, today: Date) -> Standing {
  announcement = find_announcement(officer, edit tx, id)
  standings(officer, edit tx, [announcement], today)[0]
}

fn list_announcements(officer: Officer, edit tx: Tx, paging: Paging) -> Page<Standing> {
  page = tx.page<Announcement>(survey.announcements(officer), "id desc", paging.page())
  Page { items: standings(officer, edit tx, page.items, survey.today()), next: page.next }
}

data NewAnnouncement is Json { reference: Name, product_id: Int, bags: Bags, expected_on: Date }

fn add_announcement(
  officer: Officer,
  edit tx: Tx,
  _query: exact.NoQuery,
  new: NewAnnouncement,
) -> Created<Standing> {
  today = survey.today()
  check_date(new.expected_on, today)
  product = tx.one<Int>("select id from {access.products()} where id = {new.product_id}")
  _ = error.check_field("product_id", product, "isn't a product")
  taken = tx.all<Text>("select reference from {access.announcements(officer)}")
  if fields.has_reference(taken, new.reference) {
    fail error.conflict("that lot has already been announced", code: "reference_taken")
  }

  id = row.required(tx.execute_one<Int>("""
    insert into {access.announcements(officer)} (reference, product_id, bags, expected_on)
    values ({new.reference}, {new.product_id}, {new.bags}, {new.expected_on}) returning id
    """))
  Created(find_standing(officer, edit tx, id, today))
}

data AnnouncementChange is Json { bags: Count? = none, expected_on: Date? = none }

fn change_announcement(
  officer: Officer,
  edit tx: Tx,
  id: Int,
  _query: exact.NoQuery,
  new: AnnouncementChange,
) -> Standing {
  current = find_announcement(officer, edit tx, id)
  if new.bags is none and new.expected_on is none {
    fail error.bad_request("it needs bags, expected_on or both")
  }

  today = survey.today()
  if new.expected_on is some(date) { check_date(date, today) }
  (bags, expected_on) = (new.bags else current.bags, new.expected_on else current.expected_on)
  tx.must_change("""
    update {access.announcements(officer)} set bags = {bags}, expected_on = {expected_on}
    where id = {id}
    """)
  find_standing(officer, edit tx, id, today)
}

fn check_date(expected_on: Date, today: Date) {
  if time.days_between(today, expected_on) is not 0..=365 {
    fail error.with_field(error.bad_request("it must be today to 365 days ahead"), "expected_on")
  }
}
