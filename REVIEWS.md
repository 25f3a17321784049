# Reviews

## 2027-01-07, of 93227bb
demo.run and tubes.run are README.md's two examples, whose alpha is 500 per second and whose Y_infinity is 4. They were given README.md's options, except where others are shown.

### Tried
- 5,000 random files, with and without tubes and stretches, against a separate model of the counts, Y, the correction, the pauses, the silent tubes and the refusals. They had ties, cuts on an event or 1 ns from it, and times at the clock's end. One differed, which is bug 2.
- Thousands of simulated runs, at 3 to 3,000,000 counts a second, comparing the errors with the scatter. They agree where the range is good and the dead time is short.
- Odd times and file names, links, pipes, a torn file, one cut short or replaced while in use, and a full disk. 60 million events from 200 tubes, in gates from 1 ns, took 10 s.

### Bugs
**1. A range that ends too early can give a wrong alpha and Y_infinity, with exit code 0 and no caution.**

    tmp/main tmp/tubes.run --gate 4us --tubes 0-13:4us,15:2.5us --fit-from 16us --fit-to 1100us --start 220s --stop 222s

- The program gave alpha = 1916 +/- 462 and Y_infinity = 1.36 +/- 0.26, which is 10 errors low. With `--stop 230s`, it gave 1045 +/- 195 and 2.10 +/- 0.32.
- The right answer is no decay constant, or errors that cover the truth. NOTES.md's rule 7 allows one only if the data determine it, and these gates end at half of the true 1 / alpha. With `--fit-to 50ms`, the same two seconds give 639 +/- 106 and 3.44 +/- 0.47.
- README.md does advise a range that reaches well past 1 / alpha. But this answer seems to have one, since it shows a 1 / alpha of 522 us and widths up to 1024 us. Nor is the case under "When a wrong alpha passes every check".
- Most such runs are refused, but those that pass are all wrong the same way. Of 1,000 simulated 30-second runs of demo.run's assembly, with `--fit-to 600us`, 44 passed. Their alphas were from 788 to 1214, and in 24 of them Y_infinity was over four errors low.

**2. A `--dead-time` that equals the mean time between events is sometimes accepted.** This is minor, since it takes an exact tie, as from a pulser.

    python3 -c "import array, sys; array.array('q', range(0, 22000, 2000)).tofile(sys.stdout.buffer)" > tmp/pulser.run
    tmp/main tmp/pulser.run --gate 4us --dead-time 2us --fit-from 16us --fit-to 50ms

- The program exited with 1, and printed "dead for 100.000% of the time" and a curve whose Y_corrected is about -6e46. Of 68 such ties, 9 were accepted.
- The right answer is exit code 2, since NOTES.md refuses a dead time that isn't below that mean. With `--tubes 0:2us`, the same file is refused.

### For the owner to decide
README.md names each of these gaps or gives the rule behind it. Each gave exit code 0, with nothing on standard error.
- **Tubes that trip go unnoticed if each has few events,** as in a short stretch or a detector of many tubes. With tubes.run's tubes 0 to 6 stopping at 150 s, `--start 149s --stop 151s` gave alpha = 186 +/- 34. With half of 128 tubes stopping halfway through 6 s, all of 100 runs passed, with a mean of 166 +/- 19. Should the tubes' silences be judged together?
- **Short pauses that recur can make up a decay constant.** Five minutes of Poisson events at 4,000 a second, with no chains and the last 10 ms of each second lost, gave alpha = 199 +/- 15 with `--dead-time 0`. With tubes.run's tubes 0 and 1 off for half of each second, alpha was 468.1 +/- 6.9.
- **A change in the count rate isn't looked for.** Dropping 15% of demo.run's events at random after 150 s gave 442.2 +/- 6.9, which is 8 errors low.
- **Dead time can bias Y_infinity by many errors without the caution, where chains are long.** With a Y_infinity of 20 and a dead time of 0.5% of 1 / alpha, it came out 13% and 8 errors low. With 15 tubes that were each dead for 8% of 1 / alpha, it was 13% and 7 errors low.
- **A wrong dead time passes more easily if the range starts wider,** which is README.md's advice after a miss. demo.run with `--dead-time 6us` is refused from 256 us, but from 1 ms it gives 530.9 +/- 8.4. With `10us`, it gives 556.1 +/- 8.7. Without `--tubes`, no shortest interval is shown to check it by.
- **A `--stop` a little past a small run's end lowers alpha.** In 200 runs of 20 s and 2,000 events, `--stop 21.8s` always passed, and moved the mean from 512 to 431, which is about one error. This bears on NOTES.md's first open question.

## 2027-01-07, of a404387
The code is the same as in the review above, so its two bugs are still open. This one looked elsewhere.

### Tried
- 6,000 simulated runs, each fitted over four ranges, with alpha from 20 to 10,000,000 per second, Y_infinity from 0.02 to 200, and often a background of unrelated counts. Their worst answers led to the bug below.
- Stretches only a few decay times long, detectors that are dead for up to half the time, fast sources with no chains, coarse clock ticks, noise bursts, mains hum and repeated events.
- Odd spellings of times and tube lists, `..` after a link, /dev/fd, closed streams, signals, and over 2^31 events in one gate. None showed a bug.

### Bugs
**1. Background counts let a run with too few chains pass, with an alpha that's many errors high.** weak.run is ten hours of long chains, at 35 counts a second. Its alpha is 500 per second, and its Y_infinity is 84. background.run adds 200 unrelated counts a second, which leaves alpha as it is and makes Y_infinity 12.5.

    sed 's/2000, 1000, 500/5, 3500, 3000/; s/_NS = 2000/_NS = 0/' tools/simulate.py | python3 - 36000 > tmp/weak.run
    python3 -c "import array, random, sys; random.seed(2); run = array.array('q', sys.stdin.buffer.read()); array.array('q', sorted([*run, *(int(random.random() * 36e12) for _ in range(7200000))])).tofile(sys.stdout.buffer)" < tmp/weak.run > tmp/background.run
    tmp/main tmp/background.run --gate 4us --dead-time 0 --fit-from 16us --fit-to 50ms --start 162m --stop 165m

- The program gave alpha = 769 +/- 47 and Y_infinity = 6.1 +/- 1.1, each nearly 6 errors out, with exit code 0 and no caution. With `--start 576m --stop 577m`, it gave 1077 +/- 82 and 3.44 +/- 0.75. The whole file gives 499.8 +/- 8.5 and 12.45 +/- 0.41, so the source is steady and the range is good.
- The right answer is no decay constant, or errors that cover the truth, by NOTES.md's rule 7. The same two stretches of weak.run are refused for too few chains, and the background adds no chains to them.
- It isn't one unlucky stretch. Of 1,000 simulated three-minute runs like this, 253 passed, and 239 of those were high. Their mean alpha was 622, with a mean error of 59, and in 54 of them Y_infinity was over four errors out.
- README.md's warning about runs just above the limit on chains doesn't cover it. This stretch has 5,800 times (1 + the fitted Y_infinity) events, and README.md gives 1.1 errors and 1% high for 1,000 times.

### For the owner to decide
Each of these gave exit code 0, with nothing on standard error.
- **Near the limit on chains, answers are worse than README.md's "somewhat small" errors suggest,** even with no background. The limit goes by the fitted Y_infinity, so a run that's really under it passes just when that comes out low. weak.run with `--start 465m --stop 470m` gave 694 +/- 39 and 47.6 +/- 4.7. Of 500 such five-minute runs, 118 passed, with alpha 24% high and Y_infinity 29% low on average.
- **Events that come sooner than the dead time allows get no warning.** With each of tubes.run's tube 3 events recorded twice, its line shows a shortest interval of 0 us. That's refused from 16 us, but from 1 ms it gives 577.5 +/- 8.9. demo.run with every event twice gives 683 +/- 12 from 2 ms, and shows no such interval. Should an interval well under the dead time be refused?
- **Bursts of noise aren't looked for, and README.md doesn't name them.** Adding 30 bursts to demo.run, each of 100 events in 1 ms, gave 609 +/- 22. They're 0.25% of its events.
- **A gate is silently rounded off a clock's tick that isn't whole nanoseconds.** README.md advises a multiple of the tick, but for an 80 MHz clock, `--gate 12.5ns` becomes 12 ns. With a 1 / alpha of 200 ns and a million events, 39 of 40 runs passed, with alpha 1.7% and 2.6 errors high on average. `--gate 25ns` had no bias.
- **A range that starts near its limit can be further out than README.md's 9%.** Of 300 runs of 12,000 events from demo.run's assembly with no dead time, fitted from 4 ms, 63 passed. Their alpha was 20% low on average, though that's only about one error.
