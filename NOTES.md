# Notes

## Open questions
- **What does a run's file look like?** The spec gives no format. It's taken to be bare 64-bit little-endian timestamps in nanoseconds, from one detector channel. Only the C layer knows that.
- **Where does a run start and end?** Such a file doesn't say when acquisition did, so the span is from the first event to the last.
- **Which kind of dead time?** It's taken to be non-paralyzable: a lost count doesn't extend it.

## Rules that must always hold
1. The gate counts at each width add up to exactly the events inside the span that the gates cover.
2. An event on a gate boundary belongs to the later gate, once only.
3. Counts at a doubled width equal the sums of adjacent pairs at the width before it.
4. No gate is wider than the run's span.
5. No timestamp is counted until it has been checked not to be earlier than the one before it.
6. The run is never copied: the analysis holds a small window of it at a time, however long it is.
7. A decay constant is only reported if the data determine it, and its uncertainty is as large as its scatter from run to run.
