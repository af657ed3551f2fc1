import ./helpers { plain_case }

// The air has gained 0.2 g and the gel 10 g, and the tolerance is 0.00001 g.
fn with_leak(grams: F64) -> Balance {
  Balance(plain_case(), State { rh: 50.0, load: 0.2 }, State { rh: 52.0, load: 0.21 }, grams)
}

test "a balance holds within its tolerance" {
  expect with_leak(each(10.2, 10.200009, 10.199991)).holds()
}

test "water that's made or lost breaks the balance" {
  expect not with_leak(each(10.200011, 10.199989, 10.0, 0.2, -10.2)).holds()
}

test "overflow breaks the balance" {
  expect not with_leak(each(F64.nan(), F64.infinity())).holds()
  expect not Balance { ..with_leak(0.0), tolerance: F64.infinity() }.holds()
}
