// Lots that the officer has been told of, and that haven't all come.
import error
import json { Json }
import sql { Row }
import time { Date }
import server/db { Page, Tx }
import server/http { Created }
import server/row
import server/row_ids { Id }
import server/verbs { Verbs }
import ./access { Announcements, Login, Officer }
import ./exact
import ./fields { Bags, Count, Name, Paging }
import ./survey

pub fn add_routes(edit router: http.Router<Login>) {
  router.query("GET /announcements", list_announcements)
  router.change("POST /announcements", add_announcement)
  router.change("PATCH /announcements/:id", change_announcement)
}

data Announcement is Json, Row {
  id: Id<Announcements>,
  reference: Text,
  product_id: Int,
  bags: Int,
  expected_on: Date,
}

fn list_announcements(officer: Officer, edit tx: Tx, paging: Paging) -> Page<Announcement> {
  tx.page<Announcement>(access.announcements(officer), "id desc", paging.page())
}

data NewAnnouncement is Json { reference: Name, product_id: Int, bags: Bags, expected_on: Date }

fn add_announcement(
  officer: Officer,
  edit tx: Tx,
  _query: exact.NoQuery,
  new: NewAnnouncement,
) -> Created<Announcement> {
  check_date(new.expected_on, survey.today())
  product = tx.one<Int>("select id from {access.products()} where id = {new.product_id}")
  _ = error.check_field("product_id", product, "isn't a product")
  taken = tx.all<Text>("select reference from {access.announcements(officer)}")
  if fields.has_reference(taken, new.reference) {
    fail error.conflict("that lot has already been announced", code: "reference_taken")
  }

  Created(row.required(tx.execute_one<Announcement>("""
    insert into {access.announcements(officer)} (reference, product_id, bags, expected_on)
    values ({new.reference}, {new.product_id}, {new.bags}, {new.expected_on}) returning *
    """)))
}

data AnnouncementChange is Json { bags: Count? = none, expected_on: Date? = none }

fn change_announcement(
  officer: Officer,
  edit tx: Tx,
  id: Int,
  _query: exact.NoQuery,
  new: AnnouncementChange,
) -> Announcement {
  current = error.found(tx.find<Announcement>(access.announcements(officer), id))
  if new.bags is none and new.expected_on is none {
    fail error.bad_request("it needs bags, expected_on or both")
  }

  if new.expected_on is some(date) { check_date(date, survey.today()) }
  after = Announcement {
    ..current,
    bags: new.bags else current.bags,
    expected_on: new.expected_on else current.expected_on,
  }

  tx.save(access.announcements(officer), current, after)
  after
}

fn check_date(expected_on: Date, today: Date) {
  if time.days_between(today, expected_on) is not 0..=365 {
    fail error.with_field(error.bad_request("it must be today to 365 days ahead"), "expected_on")
  }
}
