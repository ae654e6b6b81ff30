part of spare

// Whether a suggestion is of this holding, and names only cooperatives that are in the list.
spec fn is_about(suggestion: Suggestion, all: [Cooperative], giver: Size, held: Size) -> Bool {
  giver < all.size
    and held < all[giver].holdings.size
    and all[giver].id == suggestion.source_id
    and all[giver].holdings[held].product_id == suggestion.product_id
    and all[giver].holdings[held].label == suggestion.offer.label
    and every each in suggestion.allocations {
      any other in all { other.id == each.cooperative_id }
    }
}

// Whether `now` is `was`, with this many more bags on the road to it.
spec fn has_more_in_transit(now: Cooperative, was: Cooperative, label: Label, count: Int) -> Bool {
  now.id == was.id
    and now.plants_on == was.plants_on
    and now.travel_days == was.travel_days
    and now.areas == was.areas
    and rules.keeps_its_holdings(now, was)
    and every nutrient: Nutrient {
      rules.delivered(now, nutrient) == rules.delivered(was, nutrient)
        and rules.supply(now, nutrient)
          == rules.supply(was, nutrient) + count * rules.in_bag(label, nutrient)
    }
    and every product_id: Int {
      rules.bags_on_hand(now, product_id) == rules.bags_on_hand(was, product_id)
    }
}

spec fn have_more_in_transit(
  now: [Cooperative],
  was: [Cooperative],
  label: Label,
  sent: [Allocation],
) -> Bool {
  now.size == was.size and every at in 0..was.size {
    has_more_in_transit(now[at], was[at], label, rules.share(sent, was[at].id))
  }
}

proof fn one_more_is_in_transit(
  now: [Cooperative],
  before: [Cooperative],
  was: [Cooperative],
  label: Label,
  sent: [Allocation],
  next: Allocation,
  at: Size,
) {
  require rules.is_oldest_first(was), have_more_in_transit(before, was, label, sent)
  require now.size == was.size, at < was.size, was[at].id == next.cooperative_id
  require now == before.with_item_at(at, now[at]),
    has_more_in_transit(now[at], before[at], label, next.bags)
  claim have_more_in_transit(now, was, label, sent + [next])
}

// What `suggest` keeps true, where `now` is its copy of the district.
spec fn is_on_track(
  now: [Cooperative],
  was: [Cooperative],
  outstanding: [Outstanding],
  made: [Suggestion],
  today: Date,
) -> Bool {
  rules.are_after(now, was, made)
    and rules.are_sound(made, was, outstanding, today)
    and every cooperative in was {
      rules.has_planted(cooperative, today) or rules.keeps_its_need(cooperative, made)
    }
}

proof fn transfers_add_up(
  now: Cooperative,
  before: Cooperative,
  was: Cooperative,
  made: [Suggestion],
  next: Suggestion,
) {
  require rules.is_after(before, was, made), rules.is_after(now, before, [next])
  claim rules.is_after(now, was, made + [next])
}

// A giver's spare bags are counted after its earlier gifts, so one more leaves it its need too.
proof fn need_is_kept(
  before: [Cooperative],
  was: [Cooperative],
  outstanding: [Outstanding],
  made: [Suggestion],
  next: Suggestion,
  today: Date,
  at: Size,
) {
  require rules.is_oldest_first(was),
    rules.are_after(before, was, made),
    rules.is_sound(next, before, outstanding, today)
  require at < was.size
  claim if not rules.has_planted(was[at], today) and rules.keeps_its_need(was[at], made) {
    rules.keeps_its_need(was[at], made + [next])
  }
}

proof fn stays_on_track(
  now: [Cooperative],
  before: [Cooperative],
  was: [Cooperative],
  outstanding: [Outstanding],
  made: [Suggestion],
  next: Suggestion,
  today: Date,
) {
  require rules.is_oldest_first(was), is_on_track(before, was, outstanding, made, today)
  require rules.is_sound(next, before, outstanding, today), rules.are_after(now, before, [next])
  claim is_on_track(now, was, outstanding, made + [next], today)

  prove every at in 0..was.size { rules.is_after(now[at], was[at], made + [next]) } by {
    transfers_add_up(now[at], before[at], was[at], made, next)
  }

  prove every at in 0..was.size {
    rules.has_planted(was[at], today) or rules.keeps_its_need(was[at], made + [next])
  } by {
    need_is_kept(before, was, outstanding, made, next, today, at)
  }
}
