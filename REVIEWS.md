# Reviews

## 2027-01-07, of 93227bb
demo.run and tubes.run are README.md's two examples, whose alpha is 500 per second and whose Y_infinity is 4. They were given README.md's options, except where others are shown.

### Tried
- 5,000 random files, with and without tubes and stretches, against a separate model of the counts, Y, the correction, the pauses, the silent tubes and the refusals. They had ties, cuts on an event or 1 ns from it, and times at the clock's end. One differed, which is bug 2.
- Thousands of simulated runs, at 3 to 3,000,000 counts a second, comparing the errors with the scatter. They agree where the range is good and the dead time is short.
- Odd times and file names, links, pipes, a torn file, one cut short or replaced while in use, and a full disk. 60 million events from 200 tubes, in gates from 1 ns, took 10 s.

### Bugs
**1. A range that ends too early can give a wrong alpha and Y_infinity, with exit code 0 and no caution.**

    tmp/main tmp/tubes.run --gate 4us --tubes 0-13:4us,15:2.5us --fit-from 16us --fit-to 1100us --start 220s --stop 222s

- The program gave alpha = 1916 +/- 462 and Y_infinity = 1.36 +/- 0.26, which is 10 errors low. With `--stop 230s`, it gave 1045 +/- 195 and 2.10 +/- 0.32.
- The right answer is no decay constant, or errors that cover the truth. NOTES.md's rule 7 allows one only if the data determine it, and these gates end at half of the true 1 / alpha. With `--fit-to 50ms`, the same two seconds give 639 +/- 106 and 3.44 +/- 0.47.
- README.md does advise a range that reaches well past 1 / alpha. But this answer seems to have one, since it shows a 1 / alpha of 522 us and widths up to 1024 us. Nor is the case under "When a wrong alpha passes every check".
- Most such runs are refused, but those that pass are all wrong the same way. Of 1,000 simulated 30-second runs of demo.run's assembly, with `--fit-to 600us`, 44 passed. Their alphas were from 788 to 1214, and in 24 of them Y_infinity was over four errors low.

**2. A `--dead-time` that equals the mean time between events is sometimes accepted.** This is minor, since it takes an exact tie, as from a pulser.

    python3 -c "import array, sys; array.array('q', range(0, 22000, 2000)).tofile(sys.stdout.buffer)" > tmp/pulser.run
    tmp/main tmp/pulser.run --gate 4us --dead-time 2us --fit-from 16us --fit-to 50ms

- The program exited with 1, and printed "dead for 100.000% of the time" and a curve whose Y_corrected is about -6e46. Of 68 such ties, 9 were accepted.
- The right answer is exit code 2, since NOTES.md refuses a dead time that isn't below that mean. With `--tubes 0:2us`, the same file is refused.

### For the owner to decide
README.md names each of these gaps or gives the rule behind it. Each gave exit code 0, with nothing on standard error.
- **Tubes that trip go unnoticed if each has few events,** as in a short stretch or a detector of many tubes. With tubes.run's tubes 0 to 6 stopping at 150 s, `--start 149s --stop 151s` gave alpha = 186 +/- 34. With half of 128 tubes stopping halfway through 6 s, all of 100 runs passed, with a mean of 166 +/- 19. Should the tubes' silences be judged together?
- **Short pauses that recur can make up a decay constant.** Five minutes of Poisson events at 4,000 a second, with no chains and the last 10 ms of each second lost, gave alpha = 199 +/- 15 with `--dead-time 0`. With tubes.run's tubes 0 and 1 off for half of each second, alpha was 468.1 +/- 6.9.
- **A change in the count rate isn't looked for.** Dropping 15% of demo.run's events at random after 150 s gave 442.2 +/- 6.9, which is 8 errors low.
- **Dead time can bias Y_infinity by many errors without the caution, where chains are long.** With a Y_infinity of 20 and a dead time of 0.5% of 1 / alpha, it came out 13% and 8 errors low. With 15 tubes that were each dead for 8% of 1 / alpha, it was 13% and 7 errors low.
- **A wrong dead time passes more easily if the range starts wider,** which is README.md's advice after a miss. demo.run with `--dead-time 6us` is refused from 256 us, but from 1 ms it gives 530.9 +/- 8.4. With `10us`, it gives 556.1 +/- 8.7. Without `--tubes`, no shortest interval is shown to check it by.
- **A `--stop` a little past a small run's end lowers alpha.** In 200 runs of 20 s and 2,000 events, `--stop 21.8s` always passed, and moved the mean from 512 to 431, which is about one error. This bears on NOTES.md's first open question.
