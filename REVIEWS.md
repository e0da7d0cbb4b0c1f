# Reviews

## 2027-01-08, of c606c6e

No wrong triangle, missed point or wrong verdict was seen.

### Bugs

1. **A list takes minutes where seconds would do, if its first triangle has nearly equal legs.**
   - Input: `122261486084598 1000000000000000 --more 200`. Its #1 has the legs 484754140/31 and 1016419971/65, which agree to ten digits. It has the shape that Euclid's formula gives for the Pell numbers 195025 and 80782, so a student who looks for a nearly isosceles right triangle can come to it.
   - Right answer: the list in about 3 s, since its 117 MB are no more work than another area's. `372759573255306 1000000000000000 --more 200` prints 84 MB in 2 s.
   - What it did: it took 144 s. `--more 100` took 5.7 s against the other area's 0.2 s. `--more 300` was stopped unfinished after 500 s on a busy machine, where the other area takes 8 s on an idle one.
   - `43869141307765893 9223372036854775807 --more 300` does the same, and was stopped after 200 s.
2. **Help that can't be written exits with 101.** This is a small one.
   - Input: `--help > /dev/full`.
   - Right answer: 3, which NOTES.md gives for output that couldn't be written, and which a list and a survey give there. It keeps 101 for a slip in the arithmetic.
   - What it did: it said "The program couldn't write its standard output." and exited with 101.

### For the owner to decide

- **`--digits` often leaves long triangles on the screen.** This is the open question in NOTES.md, and it isn't a rare case. At the ticket's limit of ten billion, `--digits 10` shows a longer triangle in 107 of the 146 lists for areas up to 300, and `--digits 20` does in 6. `5 10000000000 --digits 10` shows #3, which has 15 digits, just above "Left out 5 triangles with more than 10 digits." `5 1000 --digits 10` leaves that same triangle out. The ticket says that longer triangles are left out, and makes no exception for found ones.

### What was tried

- About 11,000 areas built from a known triangle, many with large square factors, at that triangle's own limit and above. Each list was checked with exact fractions for its sides, lowest terms, order and sources.
- About 110,000 random areas up to 2⁶³ − 1, with prime powers and large primes, and 3,400 more at the largest limit. None panicked or hung. The slowest search that could be contrived, of the area 7697547714453380738 at the largest limit, took 39 s, which README.md allows.
- About 11,000 lists of up to 100,000 triangles with `--digits`, and 4,700 areas and limits whose cut lists were compared with the whole ones. None failed or differed.
- A survey of all million areas at the limit 3,000. Every triangle was checked, and 1,000 lines were compared with a separate count and search.
- Wrong, repeated and clashing options, odd ways to write a number, and a full or closed standard output.
- The simpler triangle that NOTES.md says is put off by `66942299725290 17757046099350 --more 4`. It comes with `--more 6`.
- A search for two triangles of one area whose hypotenuses have the same numerator, among Euclid's pairs below 4,000. It found none, so that tie is still untried.

## 2027-01-08, a second review, of 57c1a24

The code is as it was for the review above, so both of its bugs stand. This one looked where that one didn't. No wrong triangle, missed point, wrong verdict or panic was seen.

### Bugs

1. **One made triangle with nearly equal legs stalls a list for minutes, though the first triangle is ordinary.** This may be bug 1 above in a wider form, so try a cure for either on both. It's rare: a search of the 1.8 million Euclid's pairs below 3,000 turned up five areas that should have such a triangle between #100 and #699. Three were run, and all three stalled.
   - Input: `7586567040 1000000000000 --more 623`. Its #1 is 37120, 408759, 410441. The legs of its #625 are 123179.2756… and 123179.2767….
   - Right answer: the list in about 34 s. `--more 622` takes 33 s, and this is one triangle more, or half a percent more output.
   - What it did: it took 258 s. In another run, on a busy machine, it printed nothing for 280 s after #624, and paused for less than 2 s anywhere else.
   - `2502724674840 100000000000000000 --more 519` stalls for about three minutes after #520.
   - A quicker case: `24854966590566 100000000000000000 --more 259` takes 17 s, of which 14 s are a pause after #256.
   - The wait can be for a triangle that's left out, which the ticket for `--digits` says shouldn't happen. With that last area and limit, `--more 300 --digits 480000` stops showing triangles at #260 and takes 14 s. `--digits 470000` shows three fewer and takes 3 s.

### For the owner to decide

Nothing new. README.md says that a simpler triangle is occasionally put off, and that's fair. It happened in 21 of 9,817 lists with the default `--more`, all for areas with the core 29274 and a square factor, and in none with `--more 30`. The smallest was `3542154 1210000`, which lacks the hypotenuse 181105/46 until `--more 6`.

### What was tried

- Very long lists: ten that ran to their ends, with sides of up to some 4 million digits, and one that was stopped after 16 GB, with sides of 17 million. Those rested on the program's own checks, and none failed. Printing slows from about 50 MB a second at a million digits to under 10 at 15 million.
- The time and memory of `--more 100000` with `--digits`, in 7,000 runs. They included areas with up to seven independent points, large square factors, and several points of nearly equal size. The worst took 8 s, at the largest limit, and none took 100 MB.
- 1,057 lists for areas with several independent points, with random square factors and limits. Each was checked with exact fractions, and a `--digits` list was compared byte for byte with the whole one.
- A survey of all million areas at the limit 10¹¹, and of 1,200 areas at the largest limit. Every triangle and total was checked. No line was beaten or contradicted by any of 49,000 triangles built from Euclid's pairs.
- A hunt for slow searches among 533 areas with many small primes, at the largest limit. The worst took 12 s.
- Output to a terminal, a slow pipe that doesn't block, a read-only file and a file with a size limit. Also stopping and resuming, interrupts, too little memory, and arguments that aren't UTF-8. No output was garbled, and each exit code was right.
- A processor without AVX-512, by way of Valgrind. Six lists and a survey were the same byte for byte.
- The tie between two hypotenuses' numerators, among all Euclid's pairs with p² + q² below 10¹⁰. There's none, so that tie is still untried.
