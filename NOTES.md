# Notes

## Rules that must always hold
1. Every triangle that I'm shown has exactly a right angle and exactly my area, however long its sides are. In a survey, that's its line's area.
2. Every side is a positive fraction in lowest terms.
3. If a point within my limit gives a triangle, I'm shown that triangle, even if it's longer than `--digits`. A survey shows one that's at least as simple.
4. An area's triangles come simplest first, and none comes twice.
5. A search that finds nothing never tells me that no triangle exists. Only Tunnell's test does, in a survey.
6. If I ask for more than 100,000 extra triangles, I'm refused at once.
7. A survey calls an area impossible exactly when Tunnell's two counts differ, whatever my limit, and the counts that I'm shown are right.
8. With `--digits N`, each triangle that I'm shown is just as it is in the same run without it, under the same number.
9. No triangle of N digits or fewer is left out.
10. The triangles that I'm shown and the number left out add up to the whole list.
11. The shorter leg is always first, however close the two are.
12. A triangle in a list keeps me waiting about as long as any other of its length, whatever its shape. That means twice as long at most.
13. If the output can't be written, the exit code is 3, whatever I asked for. A closed pipe, as with `| head`, ends the program quietly with 141.

## Other rules
- The area and the limit are whole numbers from 1 to 2⁶³ − 1, written with no commas or exponent.
- The limit bounds the numerator and the denominator of a point's x, in lowest terms. It doesn't bound the sides.
- The limit includes its own value, and applies to a negative numerator without its sign.
- The search is on the area's own curve, even if the area has a square factor. So the area 600 needs a larger limit than the area 6 does, though its triangles have the same shapes. A survey searches the core's curve as well, at the same limit.
- Four values of x give the same triangle. The one that's shown is the one that the smallest limit would find.
- Simpler means a smaller numerator in the hypotenuse, and then a smaller denominator.
- Five more triangles are made by default. `--more` runs from 0 to 100,000, and counts only those that are made. Anything larger is a wrong command line, even where nothing would be found.
- Each triangle that's made is the simplest that the chords and tangents tried so far have led to. Not every chord needs to be tried, so a simpler triangle may be put off, as one is by `66942299725290 17757046099350 --more 4`.
- Past 38 digits, lowest terms may rest on the check by size and the tests. The rest of what README.md lists as only tested may stay so.
- A chord "through #1 and #2" may go through either point's mirror image in the x axis, which has the same triangle.
- `--digits` runs from 1 to 1,000,000, and can't be given with `--to`. That's refused by a line that names both, even if either has a wrong value or none, and names `--more` too if it's there.
- The last line of a list with `--digits` counts just the triangles that are left out, so not a long one that's shown because it was found. An empty search gets no such line.
- `--to` runs from the area to 1,000,000, and can't be given with `--more` or `-m`. That's refused by a line that names `--to`, even if `--more` has its default value, a wrong one or none. `--help` still prints the help.
- A survey takes Tunnell's theorem as given, so it doesn't search an area whose counts differ.
- A survey compares triangles after the core's have been scaled and put in lowest terms. So the core's simplest triangle isn't always the one that's scaled.
- A survey writes each line as soon as it has that area's verdict. Only the limit has commas in its digits.
- A whole side has no denominator.
- The exit code is 0 whether or not anything was found, so that a script can't take it as a "no". A finished survey exits with 0 too, whatever its verdicts. It's 2 for a wrong command line, and 101 if the program finds a slip in its own arithmetic. A triangle whose sides fail a check isn't printed, though part of the list before it may have been. Output that can't be written gets one line on standard error. Running out of memory ends the program with 102, unless the system kills it first.
- A list is printed as its sides are worked out, so the start of a very long one can be read with `| less`.
- A side may have up to 400 million digits in its numerator or its denominator. A list would print terabytes before it got there.
