// A cooperative's entries, and the stock that they add up to.
import tasks
import ../main
import ./districts { add_grower, dap, urea, with_catalog }
import ./requests { Store }

with main

test "a cooperative sells or writes off only whole bags that it has" {
  with_catalog(() => {
    ann = add_grower("ann", 9)
    expect ann.record("sold", urea, 1).text_at("code") == "not_on_hand"
    expect ann.record("brought_in", urea, 10).status() == 201
    expect ann.record("sold", urea, 6).status() == 201
    expect ann.record("damaged", urea, 5).text_at("code") == "not_on_hand"
    expect ann.record("damaged", urea, 4).status() == 201
    expect ann.record("sold", dap, 1).text_at("code") == "not_on_hand"

    for bags in [0, -1, 1_000_001] { expect ann.record("brought_in", urea, bags).status() == 400 }

    half = `{"kind":"brought_in","product_id":1,"bags":1.5}`
    expect ann.clerk.post(ann.path("entries"), half).status() == 400
    expect ann.record("brought_in", 9, 1).text_at("field") == "product_id"
    expect ann.stock() == (0, 6)
    expect ann.clerk.get(ann.path("entries")).int_at("items.size") == 3
  })
}

test "voiding an entry undoes it once, unless its bags have gone" {
  with_catalog(() => {
    (ann, bo) = (add_grower("ann", 9), add_grower("bo", 19))
    (opening, sale) = (ann.record("brought_in", urea, 10), ann.record("sold", urea, 6))
    expect ann.void(opening).text_at("code") == "not_on_hand"
    expect bo.void(sale).status() == 404

    expect ann.void(sale).int_at("voided_by") == ann.account_id
    expect ann.void(sale).text_at("code") == "already_void"
    expect ann.stock() == (10, 0)
  })
}

test "of three sales at once, only those that the stock covers are made" {
  with_catalog(() => {
    ann = add_grower("ann", 9)
    _ = ann.record("brought_in", urea, 10)
    expect tasks.map_index(3, _ => ann.record("sold", urea, 4).status()).sorted() == [201, 201, 409]
    expect ann.stock() == (2, 8)
  })
}

test "a retry doesn't sell twice, even if a reply is lost" {
  with_catalog(() => {
    ann = add_grower("ann", 9)
    _ = ann.record("brought_in", urea, 10)
    retrying = Store { ..ann, clerk: ann.clerk.with_header("idempotency-key", "sale-1") }
    _ = simulate(only: [:lost_reply], () => retrying.record("sold", urea, 4))
    expect retrying.record("sold", urea, 4).status() == 201
    expect ann.stock() == (6, 4)
  })
}
