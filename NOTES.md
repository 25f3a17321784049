# Notes

## Open questions
There are none.

## Rules that must always hold
1. The gate counts at each width add up to exactly the events inside the span that the gates cover.
2. An event on a gate boundary belongs to the later gate, once only.
3. Counts at a doubled width equal the sums of adjacent pairs at the width before it.
4. No gate is wider than the run's span, however late `--stop` is, or than the stretch's.
5. No timestamp is counted until it has been checked not to be earlier than the one before it.
6. The run is never copied whole: the analysis holds a small window of it at a time, however long it is.
7. A decay constant is only reported if the data determine it, and its uncertainty is as large as its scatter from run to run. That holds at low count rates too, however narrow the gates that the range starts with.
8. No decay constant is reported from a curve that misses a fitted point by more than five errors.
9. No decay constant is reported from a stretch with a pause, wherever in the stretch it falls, and no stretch without one is refused for a pause. The silences from the start to its first event, and from its last event to the stop, count like any other.
10. No decay constant is reported from a fit whose narrowest fitted width is more than twice its own 1 / alpha.
11. No decay constant is reported if the stretch has fewer events than 150 times (1 + the fitted Y_infinity).
12. A tube that's left out changes nothing but its own line, the event numbers and the order check.
13. The named tubes' events add up to the summary's.
14. No decay constant is reported if a named tube falls silent in the stretch.
15. The summary counts exactly the run's events from the start to the stop, both included.
16. Without `--start` or `--stop`, the stretch is the whole run, and a tube that's left out is counted over the whole file.
17. No decay constant is reported if the widest fitted width's drift, as README.md defines it, is more than twice its error.
18. No decay constant is reported if Y_infinity is less than ten times its error.
19. A `--dead-time` that isn't below the mean time between events is always refused, even if it's exactly that.

With `--tubes`, "the run" in these rules is the named tubes' events, merged. "The stretch" is the part of it from `--start` to `--stop`, and gates begin at its start. Rules 5 and 6 cover the whole file.

## Other rules
- Times on the command line are rounded down to whole nanoseconds.
- The widths double for as long as two whole gates fit in the stretch's span, and one fits in the run's. A stretch with no such width is refused as too short, and so is a `--start` past the last event with no `--stop`.
- Events after a width's last whole gate aren't counted at that width. An event at the very end of the span is never in a gate.
- Equal timestamps are separate events.
- The count rate is the number of events less one, over the span. A tube whose p is 1 or more is refused, which comes after the checks of the file's order, and of the stretch's span and number of events.
- A width has no error if it has fewer than 64 gates, or if all its events are in one segment. A width's error is never less than that of Poisson events. The errors of alpha and Y_infinity have no such floor, so a pulser whose segments are all alike can get errors of almost 0.
- The fit uses the widths in the range, ends included, that have an error, are at least twice the dead time, and have at least 50 pairs. It needs three. With `--tubes`, that's the longest named dead time, even if its tube has no events.
- For gates no wider than the dead time, the correction removes the excess -R T of a gate that holds one event at most.
- There's no decay constant unless some fitted point, alpha and Y_infinity are each more than four standard errors above zero, and 1 / alpha is within a factor of 100 of the fitted widths.
- A miss is measured before any rounding, so one of 5.04 errors is refused, and shown as 5.0. Of equal misses, the narrowest is named.
- Only intervals between two of the stretch's events count for the caution about close events. One of exactly half the dead time gets none.
- In a list of tubes, a number is decimal digits alone, and a dead time is written as for `--dead-time`. Spaces and empty entries are malformed. If `--tubes` is given twice, the last list is used, as for any option.
- A file with no events, or none from the named tubes, is refused as too short. If `--stop` gives the stretch two base gates, it's refused for too few events instead.
- With either `--start` or `--stop`, even `--start 0`, a tube that's left out is counted only from the stretch's start to its stop.
- A pause is judged by the part of it that's in the stretch, but its reason gives its whole length. If it's the time from the run's last event to `--stop`, the reason says that the stop is past the run's end.
- With `--tubes`, a pause is said to follow the last named event before it, by that event's number in the file.
- A run's file mustn't change while it's being analyzed. If the part that's still to be read is cut off or put out of order, the program stops with a panic, and exits with 101.
