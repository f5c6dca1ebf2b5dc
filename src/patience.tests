import ./helpers { kinds, parse }

// Returns a Patience for one rule, and that rule's sites.
fn one_rule() -> (Patience, Site, Site) {
  (Patience(parse(kinds + "rule Z >< E \{}")), Site(0, 0), Site(0, 1))
}

test "a pause holds back every site, and only the one that looked skips pairs" {
  var (patience, first, second) = one_rule()
  patience.note_unshared(first, pause_end: 100, nodes: 2)
  expect not patience.is_due(second, 99)
  expect patience.is_due(second, 100)
  for _ in 0..3 { expect not patience.is_due(first, 100) }
  expect patience.is_due(first, 100)
}

test "a site that has no cycle is searched less and less often" {
  var (patience, site, _) = one_rule()
  var searches = 0
  for now in 0..100_000 {
    if not patience.is_due(site, now) { continue }
    patience.note_search(site, pause_end: now)
    searches += 1
  }

  expect 40 <= searches <= 50
}
