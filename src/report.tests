test exact_decimal {
  1, 3                         => "0.001"
  1_500, 3                     => "1.5"
  20_000, 3                    => "20"
  9_223_372_036_854_775_807, 9 => "9223372036.854775807"
}

test significant {
  1234.567, 2  => "1235"
  1.234567, 3  => "1.23"
  0.0012345, 2 => "0.0012"
}
