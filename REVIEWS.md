# Reviews

## 2027-01-08, of c606c6e

No wrong triangle, missed point or wrong verdict was seen.

### Bugs

1. **A list takes minutes where seconds would do, if its first triangle has nearly equal legs.**
   - Input: `122261486084598 1000000000000000 --more 200`. Its #1 has the legs 484754140/31 and 1016419971/65, which agree to ten digits. It has the shape that Euclid's formula gives for the Pell numbers 195025 and 80782, so a student who looks for a nearly isosceles right triangle can come to it.
   - Right answer: the list in about 3 s, since its 117 MB are no more work than another area's. `372759573255306 1000000000000000 --more 200` prints 84 MB in 2 s.
   - What it did: it took 144 s. `--more 100` took 5.7 s against the other area's 0.2 s. `--more 300` was stopped unfinished after 500 s on a busy machine, where the other area takes 8 s on an idle one.
   - `43869141307765893 9223372036854775807 --more 300` does the same, and was stopped after 200 s.
2. **Help that can't be written exits with 101.** This is a small one.
   - Input: `--help > /dev/full`.
   - Right answer: 3, which NOTES.md gives for output that couldn't be written, and which a list and a survey give there. It keeps 101 for a slip in the arithmetic.
   - What it did: it said "The program couldn't write its standard output." and exited with 101.

### For the owner to decide

- **`--digits` often leaves long triangles on the screen.** This is the open question in NOTES.md, and it isn't a rare case. At the ticket's limit of ten billion, `--digits 10` shows a longer triangle in 107 of the 146 lists for areas up to 300, and `--digits 20` does in 6. `5 10000000000 --digits 10` shows #3, which has 15 digits, just above "Left out 5 triangles with more than 10 digits." `5 1000 --digits 10` leaves that same triangle out. The ticket says that longer triangles are left out, and makes no exception for found ones.

### What was tried

- About 11,000 areas built from a known triangle, many with large square factors, at that triangle's own limit and above. Each list was checked with exact fractions for its sides, lowest terms, order and sources.
- About 110,000 random areas up to 2⁶³ − 1, with prime powers and large primes, and 3,400 more at the largest limit. None panicked or hung. The slowest search that could be contrived, of the area 7697547714453380738 at the largest limit, took 39 s, which README.md allows.
- About 11,000 lists of up to 100,000 triangles with `--digits`, and 4,700 areas and limits whose cut lists were compared with the whole ones. None failed or differed.
- A survey of all million areas at the limit 3,000. Every triangle was checked, and 1,000 lines were compared with a separate count and search.
- Wrong, repeated and clashing options, odd ways to write a number, and a full or closed standard output.
- The simpler triangle that NOTES.md says is put off by `66942299725290 17757046099350 --more 4`. It comes with `--more 6`.
- A search for two triangles of one area whose hypotenuses have the same numerator, among Euclid's pairs below 4,000. It found none, so that tie is still untried.
