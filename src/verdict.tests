import ./assembly { dead_for }

// Returns a fit whose widths start at 8 us.
fn fit_of(alpha: F64, amplitude: F64) -> Fit {
  Fit {
    decay_constant: Estimate { value: alpha, error: alpha / 10.0 },
    amplitude: Estimate { value: amplitude, error: amplitude / 10.0 },
    widths: [8000, 16_000, 32_000],
    dead_time: dead_for(0),
  }
}

test "a fit may start at exactly twice 1 / alpha, and no later" {
  expect starts_early_enough(fit_of(250_000.0, 1.0))
  expect not starts_early_enough(fit_of(250_000.000_001, 1.0))
}

test "exactly 150 times (1 + Y_infinity) events are enough, and no fewer" {
  (amplitude, events) = each((0.5, 225), (1.0, 300), (20.0, 3150))
  expect has_enough_chains(fit_of(500.0, amplitude), events)
  expect not has_enough_chains(fit_of(500.0, amplitude), events - 1)
  expect not has_enough_chains(fit_of(500.0, amplitude + 1e-9), events)
}

test "a drift of exactly twice the error is steady, and any more isn't" {
  expect is_steady(Spread { replicates: [], error: 0.1, drift: 0.2 })
  expect not is_steady(Spread { replicates: [], error: 0.1, drift: 0.200_000_000_000_001 })
}

test "a Y_infinity of exactly ten errors is precise enough, and any less isn't" {
  expect is_precise_enough(Estimate { value: 2.5, error: 0.25 })
  expect not is_precise_enough(Estimate { value: 2.499_999_999_999_999, error: 0.25 })
}

test "a dead time of exactly 1% of 1 / alpha needs no caution, and any more does" {
  expect not may_be_biased(Fit { ..fit_of(500.0, 1.0), dead_time: dead_for(20_000) })
  expect may_be_biased(Fit { ..fit_of(500.0, 1.0), dead_time: dead_for(20_001) })
  expect may_be_biased(Fit { ..fit_of(500.000_000_001, 1.0), dead_time: dead_for(20_000) })
}
