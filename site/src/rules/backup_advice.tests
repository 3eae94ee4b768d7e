import ../helpers { backup_of }
import ./backup_window { overnight }

const suggested = Priced {
  schedule: Schedule { start: 1320, speed: 100 },
  amount: 200,
  billed_sum: 0,
}

test "a sound schedule is only advised to change if that saves something" {
  sound = backup_of(360, "22:00", 400)
  expect advice_for(sound, overnight, none, 201, true) == :pending
  expect advice_for(sound, overnight, suggested, 200, true) == :unbeaten
  expect advice_for(sound, overnight, suggested, 201, true)
    == :change_to(suggested.schedule, :saves(1))
}

test "a fault is the reason to change, unless there's a saving in money" {
  cases: List<(Int, Bool, Reason)> = [
    (201, true, :saves(1)),
    (200, true, :mends(:too_fast, 0)),
    (199, true, :mends(:too_fast, 1)),
    (201, false, :mends(:too_fast, none)),
  ]
  for (amount_now, has_prices, reason) in cases {
    expect advice_for(backup_of(360, "22:00", 401), none, suggested, amount_now, has_prices)
      == :change_to(suggested.schedule, reason)
  }
}

test "a backup that can't finish is told so at once, without waiting for the map" {
  // At 400 Mbps, 1,440 GB fills the window, and 4,320 GB fills a day.
  for (gigabytes, window) in [(1440, some(overnight)), (4320, none)] {
    expect advice_for(backup_of(gigabytes, "22:00", 400), window, none, 0, true) == :pending
    expect advice_for(backup_of(gigabytes + 1, "22:00", 400), window, none, 0, true)
      == :cannot_finish
  }
}
