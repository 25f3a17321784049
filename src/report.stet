// Writes the results for a person to read.
import unicode { Align }
import ./close_events { CloseEvents }
import ./curve { Point }
import ./dead_time { DeadTime, Part }
import ./fit { Estimate, Fit, NoFit }
import ./run { Run }
import ./silence { Pause }
import ./tube { Tube }
import ./verdict { Refusal }

pub fn summary(run: Run, dead_time: DeadTime) -> Text {
  span = exact_decimal(run.ladder.span, 9)
  "{run.events()} events in {span} s, at {significant(run.rate(), 6)} per s\n"
    + "The detector was dead for {percent(dead_time.lost)} of the time\n"
    + tube_lines(run.tubes, dead_time.parts)
}

fn tube_lines(tubes: [Tube], parts: [Part]) -> Text {
  var lines = ""
  for number, tube in tubes {
    if tube.dead_time is none and tube.events() == 0 { continue }
    part = parts.first_where(one => one.tube == number)
    details = if part is some(named) { tube_details(tube, named) } else { "left out" }
    lines.add("Tube {number}: {tube.events()} events, {details}\n")
  }

  lines
}

fn tube_details(tube: Tube, part: Part) -> Text {
  dead = "dead for {percent(part.lost)}"
  shortest = tube.silences.shortest else return dead
  "{dead}, shortest interval {exact_decimal(shortest, 3)} us"
}

fn percent(share: F64) -> Text { "{(100.0 * share).to_fixed(3)}%" }

pub fn estimates(fit: Fit) -> Text {
  alpha = fit.decay_constant
  decay_time = Estimate { value: 1e6 / alpha.value, error: 1e6 * alpha.error / alpha.value.powi(2) }
  narrowest = exact_decimal(fit.widths[0], 3)
  widest = exact_decimal(fit.widths[fit.widths.size - 1], 3)
  """
    alpha      = {with_error(alpha)} per s
    1 / alpha  = {with_error(decay_time)} us
    Y_infinity = {with_error(fit.amplitude)}
    Fitted to {fit.widths.size} widths, from {narrowest} to {widest} us

    """
}

pub const bias_caution = "the dead time is over 1% of 1 / alpha, "
  + "so alpha may be high and Y_infinity low by more than their errors"

pub fn close_caution(close: CloseEvents) -> Text {
  whose = if close.tube is some(number) { " of tube {number}" } else { "" }
  "two events{whose} are {exact_decimal(close.interval, 3)} us apart, "
    + "which is under half the dead time"
}

pub fn reason(refusal: Refusal) -> Text {
  match refusal {
    :paused(pause) => pause_reason(pause)
    :silent(tube) => "tube {tube.number} is silent for {exact_decimal(tube.silence.length, 9)} s"
    :no_fit(no_fit) => no_fit_reason(no_fit)
    :starts_late =>
      "the narrowest fitted width is more than twice 1 / alpha, " + "so start the range lower"
    :too_few_chains => "the run holds too few chains, so take a longer one"
    :unsteady => "the count rate isn't steady, so take a shorter stretch or end the range lower"
    :imprecise => "Y_infinity is less than ten times its error, "
      + "so take a longer run or end the range higher"
  }
}

// The whole of a pause is given, even if the stretch has only a part, so that it shows where to
// cut.
fn pause_reason(pause: Pause) -> Text {
  (cause, length) = match pause.until {
    some(next) => ("the run has", next - pause.at)
    none => ("--stop is past the run's end, which leaves", pause.silence.length)
  }

  "{cause} a pause of {exact_decimal(length, 9)} s "
    + "after event {pause.number}, at {exact_decimal(pause.at, 9)} s"
}

fn no_fit_reason(no_fit: NoFit) -> Text {
  match no_fit {
    :too_few_widths => "the fitting range has fewer than three usable gate widths"
    :no_excess => "the fitting range has no significant excess variance"
    :undetermined => "the curve is too straight or too noisy in the fitting range"
    :missed(miss) => "the fitted curve misses the point at {exact_decimal(miss.width, 3)} us "
      + "by {miss.errors.to_fixed(1)} errors, so check the dead time and the fitting range"
  }
}

pub fn curve_table(points: [Point], fit: Fit?) -> Text {
  var rows: List<List<Text>> = [
    ["width/us", "gates", "events", "Y_measured", "Y_corrected", "error", "Y_fitted"],
  ]

  for point in points {
    fitted = if fit is some(found) and found.widths.has(point.width) {
      found.excess_at(point.width).to_fixed(6)
    } else {
      "-"
    }

    rows.push([
      exact_decimal(point.width, 3),
      "{point.gate_count}",
      "{point.events}",
      point.measured.to_fixed(6),
      point.corrected.to_fixed(6),
      point.spread?.error.to_fixed(6) else "-",
      fitted,
    ])
  }

  unicode.format_table(rows, List.filled(rows[0].size, Align.right))
}

// Shows two significant digits of the error, and the value to the same place.
fn with_error(estimate: Estimate) -> Text {
  places = places_for(estimate.error, 2)
  "{estimate.value.to_fixed(places)} +/- {estimate.error.to_fixed(places)}"
}

// Moves the decimal point to the left, as from nanoseconds to a larger unit.
fn exact_decimal(number: Int, places: Int) -> Text {
  var whole = number, shown = places
  while shown > 0 and whole % 10 == 0 {
    whole /= 10
    shown -= 1
  }

  unit = 10.pow(shown)
  if shown == 0 { "{whole}" } else { "{whole / unit}.{(whole % unit).zero_pad(shown)}" }
}

fn significant(number: F64, digits: Int) -> Text { number.to_fixed(places_for(number, digits)) }

// The decimal places that show this many significant digits of a number.
fn places_for(number: F64, digits: Int) -> Int {
  (F64(digits - 1) - number.abs().log10().floor()).to_int_clamped(0, 100)
}
