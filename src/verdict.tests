import ./fit { Estimate }

// Returns a fit whose widths start at 8 us.
fn fit_of(alpha: F64, amplitude: F64) -> Fit {
  Fit {
    decay_constant: Estimate { value: alpha, error: alpha / 10.0 },
    amplitude: Estimate { value: amplitude, error: amplitude / 10.0 },
    widths: [8000, 16_000, 32_000],
    dead_time: 0,
  }
}

test "a fit may start at exactly twice 1 / alpha, and no later" {
  expect starts_early_enough(fit_of(250_000.0, 1.0))
  expect not starts_early_enough(fit_of(250_000.000_001, 1.0))
}
