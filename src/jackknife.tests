test segment_start {
  0, 100                        => 0
  1, 100                        => 1
  32, 100                       => 50
  64, 100                       => 100
  64, 9_223_372_036_854_775_807 => 9_223_372_036_854_775_807
}

test "for a mean, it's the usual standard error" {
  // These are the means of 1, 2, 3 and 6 with each left out. The four have a variance of 14 / 3.
  replicates = [11.0 / 3.0, 10.0 / 3.0, 3.0, 2.0]
  expect standard_error(replicates).is_near((14.0 / 3.0 / 4.0).sqrt(), 1e-12)
}
