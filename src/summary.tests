import ./curve { Range }

test "a search has a line for each conditioning, and then the order" {
  wanted = Search {
    pack: 99_999,
    max_packs: 200,
    conditionings: [47.5, 53.0, 40.0],
    air_rh: none,
    target: Target { range: Range { low: 45.0, high: 55.0 } },
  }

  gel = Gel { packs: 199, conditioning: 47.5 }
  trials = [
    Trial { gel, outcome: :stays(Range { low: 47.0, high: 54.556 }) },
    Trial { gel: Gel { packs: 1, conditioning: 53.0 }, outcome: :leaves(134.0, :above) },
    Trial { gel: Gel { packs: 1, conditioning: 40.0 }, outcome: :starts_outside },
  ]

  expect of_search(wanted, trials, gel).lines() == [
    "Gel at 47.5 % RH: 199 packs, 47.00 to 54.56 % RH",
    "Gel at 53 % RH: not enough, at best 5.6 days with 1 pack, then above",
    "Gel at 40 % RH: the case starts outside the safe range",
    "Order 199 packs, 19899801 g of dry gel, conditioned to 47.5 % RH.",
  ]

  expect of_search(wanted, trials[2..], none).lines() == [
    "Gel at 40 % RH: the case starts outside the safe range",
    "Nothing that was tried keeps the case within the safe range.",
  ]
}
