// The writes that the database itself refuses, whichever route makes them.
import sql
import ../main
import ./districts { add_grower, urea, with_catalog }
import ./requests { add_lot, is_refused }

with main

test "the database refuses a write that makes or loses a bag" {
  with_catalog(() => {
    ann = add_grower("ann", 9)
    id = add_lot("A", urea, 20).int_at("shipments.0.id")
    _ = ann.record("received", bags: 5, shipment_id: id)
    expect not is_refused("update lot set bags = 21")
    expect is_refused("update lot set bags = 19")
    expect is_refused("update shipment set bags = bags + 2, in_transit = in_transit + 2")
    expect is_refused("update shipment set in_transit = in_transit - 1")
    expect is_refused("update stock set on_hand = on_hand + 1")
    expect is_refused("update stock set sold = sold + 1")
    expect is_refused("delete from entry")
  })
}

// In each of these the counts still add up, so only the constraint can refuse it.
test "the database refuses to take bags that aren't there" {
  with_catalog(() => {
    ann = add_grower("ann", 9)
    id = add_lot("A", urea, 20).int_at("shipments.0.id")
    _ = ann.record("received", bags: 5, shipment_id: id)
    _ = ann.record("damaged", urea, 1)

    expect not is_refused(write_off(4)) and is_refused(write_off(1))
    expect not is_refused(receive(15)) and is_refused(receive(1))
  })
}

fn write_off(bags: Int) -> sql.Statement {
  """
    with more as (update entry set bags = bags + {bags} where kind = 'damaged')
    update stock set on_hand = on_hand - {bags}
    """
}

fn receive(bags: Int) -> sql.Statement {
  """
    with more as (update entry set bags = bags + {bags} where kind = 'received'),
      stored as (update stock set on_hand = on_hand + {bags})
    update shipment set in_transit = in_transit - {bags}
    """
}
