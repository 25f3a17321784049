# Notes

## Rules that must always hold
With `--tubes`, "the run" in these rules is the named tubes' events, merged. "The stretch" is the part of it from `--start` to `--stop`, and gates begin at its start. Rules 5 and 6 cover the whole file.

1. The gate counts at each width add up to exactly the events inside the span that the gates cover.
2. An event on a gate boundary belongs to the later gate, once only.
3. Counts at a doubled width equal the sums of adjacent pairs at the width before it.
4. No gate is wider than the stretch's span, or than the run's, however late `--stop` is.
5. No timestamp is counted until it has been checked not to be earlier than the one before it.
6. The run is never copied whole: the analysis holds a small window of it at a time, however long it is.
7. A decay constant is only reported if the data determine it, and its uncertainty is as large as its scatter from run to run. That holds at low count rates too, however narrow the gates that the range starts with. It doesn't fully hold near the limit of ten errors, which the owner accepts. README.md lists [the known limits](README.md#when-a-wrong-alpha-passes-every-check).
8. No decay constant is reported in any of these cases, whose terms README.md defines:
   - The stretch has a pause, wherever it falls. The silences from the start to the first event, and from the last event to the stop, count like any other.
   - A named tube falls silent in the stretch.
   - The curve misses a fitted point by more than five errors.
   - The narrowest fitted width is more than twice the fit's own 1 / alpha.
   - The stretch has fewer events than 150 times (1 + the fitted Y_infinity).
   - The widest fitted width's drift is more than twice its error.
   - Y_infinity is less than ten times its error.
9. No stretch is refused for a pause unless it has one.
10. The summary counts exactly the run's events from the start to the stop, both included, and the named tubes' events add up to it.
11. A tube that's left out changes nothing but its own line, the event numbers and the order check.
12. A `--dead-time` that isn't below the mean time between events is always refused, even if it's exactly that.

## Other rules
- Equal timestamps are separate events.
- A `--start` past the last event with no `--stop` is refused as too short. So is a file with no events, or none from the named tubes, unless `--stop` gives the stretch two base gates. Then it's refused for too few events.
- A dead time that's too long is refused after the checks of the file's order, and of the stretch's span and number of events.
- A width's error is never less than that of Poisson events. The errors of alpha and Y_infinity have no such floor, so a pulser whose segments are all alike can get errors of almost 0.
- The longest named dead time limits the fitted widths even if its tube has no events.
- A miss is shown to one decimal place, so one of 5.04 errors is refused, and shown as 5.0. Of equal misses, the narrowest is named.
- In a list of tubes, a number is decimal digits alone, and a dead time is written as for `--dead-time`. Spaces and empty entries are malformed. If `--tubes` is given twice, the last list is used, as for any option.
- With `--tubes`, a pause is said to follow the last named event before it.
- A run's file mustn't change while it's being analyzed. If the part that's still to be read is cut off or put out of order, the program stops with a panic, and exits with 101.
