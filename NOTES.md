# Notes

## Open questions
- **What does the search limit bound?** SPEC.md doesn't say. Here it bounds the numerator and the denominator of a point's x, in lowest terms, on the curve y² = x³ − area²·x. That's the usual height of a point. It doesn't bound the sides.
- **What makes a triangle simpler?** Here it's a smaller numerator in the hypotenuse, which is the largest number that the triangle is written with. A tie goes to the smaller denominator.
- **How many triangles should be made?** One point leads to endlessly many. Here it's five beyond those that the search found, unless `--more` says otherwise.
- **Should `--more` have a ceiling?** Here it's 2⁵⁶, though the whole list is put in order before any of it is printed. That takes 60 to 140 bytes for each triangle, so a billion would exhaust most machines' memory. And with two independent points, near ties have to be settled exactly, which can take 20 seconds for 100,000 triangles, and minutes or more for a million. A ceiling would refuse those lists, which run to tens of gigabytes or more.
- **Should every chord be tried?** Here each point is only joined to a few generators, so on rare occasions a simpler triangle is put off. `66942299725290 17757046099350` shows one only with `--more 6` that trying every chord would show with `--more 4`. Trying them all takes time that grows with the square of the list's length.
- **Is it enough to check long sides modulo a prime and by size?** SPEC.md says "exactly", and README.md says what's checked. An exact check of each would take many times as long as making it.

## Rules that must always hold
1. Every triangle that I'm shown is a right triangle, with exactly the area that I asked for.
2. Every side is a positive fraction in lowest terms.
3. If a point within my limit gives a triangle, I'm shown that triangle.
4. The triangles come simplest first, and none comes twice.
5. A search that finds nothing never tells me that no triangle exists.

## Other rules
- The area and the limit are whole numbers from 1 to 2⁶³ − 1, written with no commas or exponent.
- The limit includes its own value, and applies to a negative numerator without its sign.
- The search is on the area's own curve, even if the area has a square factor. So the area 600 needs a larger limit than the area 6 does, though its triangles have the same shapes.
- Four values of x give the same triangle. The one that's shown is the one that the smallest limit would find.
- Each triangle that's made is the simplest that the chords and tangents tried so far have led to. The list doesn't claim that there are no others between the ones that it has.
- A chord "through #1 and #2" may go through either point's mirror image in the x axis, which has the same triangle.
- The shorter leg comes first, and a whole side has no denominator.
- The exit code is 0 whether or not anything was found, so that a script can't take it as a "no". It's 2 for a wrong command line, 3 if the output couldn't be written, and 101 if the program finds a slip in its own arithmetic. After 101, part of the list may have been printed. A closed pipe, as with `| head`, ends the program quietly with 141, and running out of memory ends it with 102, unless the system kills it first.
- A list is printed as its sides are worked out, so the start of a very long one can be read with `| less`.
- A side may have up to 400 million digits in its numerator or its denominator. A list would print terabytes before it got there.
