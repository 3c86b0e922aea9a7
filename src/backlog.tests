fn patient_for(weeks: u8) -> ShopType {
  ShopType { visit_seconds: 0, pull: 1, patience_weeks: weeks }
}

test "a household that keeps up has exactly its yearly number of errands" (
  per_year: u16,
  seed: u64,
) {
  var backlog = Backlog.new(), ids = Set<Size>()
  for week in 0..52 {
    backlog.build_up([patient_for(0)], [per_year], week, Luck.new(seed, 0))
    expect per_year / 52 <= backlog.waiting.size <= Int(per_year).ceil_div(52)
    for errand in backlog.waiting { ids.add(errand.id) }
    backlog.settle(copy backlog.waiting)
  }

  expect ids.size == per_year and backlog.waiting.is_empty()
}

test "errands that are done a week late don't crowd out new ones" (per_year: u8, patience: u8) {
  var backlog = Backlog.new(), raised = 0
  for week in 0..104 {
    backlog.build_up([patient_for(patience)], [per_year], week, Luck.new(1, 0))
    raised += backlog.waiting.count(errand => errand.raised_week == week)
    backlog.settle(backlog.waiting.filter(errand => week - errand.raised_week > patience))
  }

  expect raised == 2 * Int(per_year)
}

test "unmet errands stop piling up, and the oldest stay" {
  var backlog = Backlog.new()
  for week in 0..30 {
    backlog.build_up([patient_for(0), patient_for(1)], [104, 52], week, Luck.new(1, 0))
  }

  expect backlog.waiting.map(errand => (errand.shop_type, errand.raised_week))
    == [(0, 0), (0, 0), (1, 0), (0, 1), (0, 1), (1, 1), (1, 2)]
}

test "households don't all need a haircut in the same week" {
  var in_first_week = 0
  for household in 0..1000 {
    var backlog = Backlog.new()
    backlog.build_up([patient_for(0)], [13], 0, Luck.new(1, household))
    in_first_week += backlog.waiting.size
  }

  expect 200 < in_first_week < 300
}

test "an errand is due once its patience runs out, unless it has no pull" {
  errand = Errand { id: 0, shop_type: 0, raised_week: 3 }
  expect not errand.is_due(patient_for(2), 4) and errand.is_due(patient_for(2), 5)
  expect not errand.is_due(ShopType { ..patient_for(2), pull: 0 }, 500)
}
