import ./assembly { dead_for }

test exact_decimal {
  1, 3                         => "0.001"
  1_500, 3                     => "1.5"
  20_000, 3                    => "20"
  9_223_372_036_854_775_807, 9 => "9223372036.854775807"
}

test significant {
  1234.567, 2  => "1235"
  1.234567, 3  => "1.23"
  0.0012345, 2 => "0.0012"
}

test "the decay constant is shown with its inverse, to the precision of their errors" {
  fit = Fit {
    decay_constant: Estimate { value: 512.345, error: 8.76 },
    amplitude: Estimate { value: 3.98765, error: 0.0432 },
    widths: [1500, 3000, 6000],
    dead_time: dead_for(0),
  }

  expect estimates(fit) == """
    alpha      = 512.3 +/- 8.8 per s
    1 / alpha  = 1952 +/- 33 us
    Y_infinity = 3.988 +/- 0.043
    Fitted to 3 widths, from 1.5 to 6 us

    """
}

test "a miss has its width as in the table, and its errors to one place" {
  expect reason(:no_fit(:missed(fit.Miss { width: 2560, errors: 5.04 })))
    .starts_with("the fitted curve misses the point at 2.56 us by 5.0 errors, so")
}
