Runs for the tests. `od -An -td8 FILE` prints one.

| File | Timestamps |
|-|-|
| small.run | 1000, 1009, 1010, 1010, 1010, 1039, 1040, 1049, 1050, 1055 |
| longest.run | 0, 0, 2^63 - 2, 2^63 - 1 |
| out-of-order.run | 10, 20, 30, 29, 50 |
| negative.run | -1, 5 |
| torn.run | 1, and seven bytes of the next |
| empty.run | None |
| pulser.run | Nine events, 2,048 ns apart |
| pulser-pairs.run | 128 pairs of events, 16,384 ns apart, with a pair every 65,536 ns |
| off-tick.run | 3, 12, 15, 15, 27, 40, 41, 50, 62, 70 |
| flat.run | 600 events in 135 s, in pairs that are far closer than 100 us |
| sparse.run | 404 events in 135 s, drawn with an alpha of 250,000 per second |
| two.run | 600 events in 135 s, with two decay times |
| edge.run | 401 events, with a last silence of exactly 200 times the mean |
| over.run | The same, with the last event 1 ns later |
| twice.run | 480 events, with two equal pauses |
| late.run | 1,600 events in 135 s, whose 1 / alpha is about 4 us |
| few.run | 300 events, whose fitted Y_infinity is just over 1 |
| enough.run | 300 events, whose fitted Y_infinity is just under 1 |
| fall.run | 2,400 events in 2 s, whose rate falls to a seventh halfway |
| early.run | 800 events in 135 s, whose 1 / alpha is about 4 us |
| background.run | 1,690 events in 135 s, with few chains among unrelated counts |
| close.run | 800 events in 135 s, two of which are 1 ns apart |
| stretch-small.run | 100, 280, 320, 360, 550, 800, 810, 820, 1100, 1300, 1301, 1900 |
| stretch-order.run | The same, with 1280 in place of 1900 |
| stretch-pause.run | 2,000 events in 71 s, with a pause of 67 s after the first 1,000 |

These have tubes, and an event is written here as tube@time.

| File | Events |
|-|-|
| tubes-high.run | 255@0, 128@0, 0@(2^56 - 2), 255@(2^56 - 1) |
| tubes-small.run | 9@0, 1@100, 0@100, 1@300, 0@520, 9@600, 2@800, 0@1100, 1@1100, 1@1300, 0@1600, 1@1900, 0@2100, 9@2600 |
| tubes-order.run | The same, with 9@370 in place of 9@600 |
| tubes-outside.run | tubes-small.run's, and then 8@2650 |
| tubes-ends.run | 600 events of tubes 0 and 1, with a pause of 32 s after the first 200, and 10 of tube 7 from before them to after |
| tubes-four.run | 1,987 events of tubes 0 to 3 in 135 s, and a pulser on tube 100 |
| tubes-trip.run | 2,340 events of tubes 0, 1, 2 and 4 in 135 s, of which 2 and 4 fall silent |
| tubes-pause.run | 600 events of tubes 0 and 1, with a pause that a pulser on tube 100 runs through |
| double.run | 1,202 events of tubes 0 to 2 in 135 s, whose shortest intervals are 48, 0 and 0 ns |
| double-stretch.run | 1,402 events of tubes 0 to 2 in 135 s, whose shortest intervals from 10 to 130 s are 203, 13 and 0 ns |
| stretch-trip.run | 2,505 events of tubes 0 to 2, one of which trips, and of two others that are left out |

expected/ has what the program should print for the tests in src/main.tests and src/cases/.
