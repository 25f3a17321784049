// Which widths are fitted, and which fits are refused. cases/simulated.tests has larger runs.
import ../main { fitted, no_fit, run_command, too_few_widths, unsteady }

const undetermined = "the curve is too straight or too noisy in the fitting range"

const starts_late =
  "the narrowest fitted width is more than twice 1 / alpha, so start the range lower"

const imprecise =
  "Y_infinity is less than ten times its error, so take a longer run or end the range higher"

test "a quiet run's narrow gates keep their rows, but aren't fitted" {
  expect run_command("sparse.run --gate 10ns --dead-time 0 --fit-from 10ns --fit-to 100us")
    == fitted("sparse-from-10ns.txt")
}

test "widths with too few pairs don't count toward the three that a fit needs" {
  expect run_command("sparse.run --gate 10ns --dead-time 0 --fit-from 10ns --fit-to 6us")
    == no_fit("sparse-to-6us.txt", too_few_widths)
}

test "a width with exactly 50 pairs is fitted" {
  expect run_command("sparse.run --gate 1810ns --dead-time 0 --fit-from 1810ns --fit-to 100us")
    == fitted("sparse-50-pairs.txt")
}

test "a width with 49 pairs isn't fitted" {
  expect run_command("sparse.run --gate 1710ns --dead-time 0 --fit-from 1710ns --fit-to 100us")
    == fitted("sparse-49-pairs.txt")
}

test "a pulser has no significant excess, and each error is at least that of Poisson events" {
  options = "--gate 32768ns --dead-time 0ns --fit-from 32768ns --fit-to 131072ns"
  expect run_command("pulser-pairs.run {options} --stop 0.008388608s")
    == no_fit("pulser-pairs.txt", "the fitting range has no significant excess variance")
}

test "a range where the curve is flat has no decay constant" {
  ran = run_command("sparse.run --gate 1ms --dead-time 0 --fit-from 1ms --fit-to 10ms")
  expect ran.is_no_fit(undetermined)
}

test "a curve that has levelled off by the base gate has no decay constant" {
  expect run_command("flat.run --gate 100us --dead-time 0 --fit-from 100us --fit-to 800us")
    == no_fit("flat.txt", undetermined)
}

test "a run with two decay times has no decay constant" {
  reason = "the fitted curve misses the point at 8192 us by 8.1 errors, "
    + "so check the dead time and the fitting range"
  expect run_command("two.run --gate 1us --dead-time 0 --fit-from 1us --fit-to 8192us")
    == no_fit("two-to-8192us.txt", reason)
}

test "a miss of under five errors is allowed, and widths outside the range don't count" {
  expect run_command("two.run --gate 1us --dead-time 0 --fit-from 1us --fit-to 2048us")
    == fitted("two-to-2048us.txt")
}

test "a fit that starts at more than twice its 1 / alpha has no decay constant" {
  expect run_command("late.run --gate 9200ns --dead-time 0 --fit-from 9200ns --fit-to 400us")
    == no_fit("late-from-9200ns.txt", starts_late)
}

test "a fit may start at just under twice its 1 / alpha" {
  expect run_command("late.run --gate 8200ns --dead-time 0 --fit-from 8200ns --fit-to 400us")
    == fitted("late-from-8200ns.txt")
}

test "a late start is judged by the narrowest fitted width, and not by --fit-from" {
  ran = run_command("late.run --gate 9200ns --dead-time 0 --fit-from 1ns --fit-to 400us")
  expect ran.is_no_fit(starts_late)
}

test "a run with too few chains has no decay constant" {
  expect run_command("few.run --gate 2us --dead-time 0 --fit-from 2us --fit-to 64us")
    == no_fit("few.txt", "the run holds too few chains, so take a longer one")
}

test "300 events are enough for a Y_infinity of just under 1, though the gates hold only 299" {
  expect run_command("enough.run --gate 2us --dead-time 0 --fit-from 2us --fit-to 64us")
    == fitted("enough.txt")
}

test "a late start is given ahead of too few chains" {
  ran = run_command("few.run --gate 16us --dead-time 0 --fit-from 16us --fit-to 400us")
  expect ran.is_no_fit(starts_late)
}

test "a run whose count rate falls has no decay constant" {
  expect run_command("fall.run --gate 2us --dead-time 0 --fit-from 2us --fit-to 128us")
    == no_fit("fall-to-128us.txt", unsteady)
}

test "a falling count rate is allowed if the range ends before the fall shows" {
  expect run_command("fall.run --gate 2us --dead-time 0 --fit-from 2us --fit-to 64us")
    == fitted("fall-to-64us.txt")
}

test "a range that ends too early to pin Y_infinity down has no decay constant" {
  expect run_command("early.run --gate 1us --dead-time 0 --fit-from 1us --fit-to 8us")
    == no_fit("early-to-8us.txt", imprecise)
}

test "a range that ends at four times 1 / alpha pins Y_infinity down" {
  expect run_command("early.run --gate 1us --dead-time 0 --fit-from 1us --fit-to 16us")
    == fitted("early-to-16us.txt")
}

test "background counts don't make up for too few chains" {
  expect run_command("background.run --gate 1us --dead-time 0 --fit-from 1us --fit-to 128us")
    == no_fit("background.txt", imprecise)
}
