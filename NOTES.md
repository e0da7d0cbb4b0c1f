# Notes

## Rules that must always hold
1. Every triangle that I'm shown has exactly a right angle and exactly my area, however long its sides are. In a survey, that's its line's area.
2. Every side is a positive fraction in lowest terms, and the shorter leg is first, however close the two are.
3. If a point within my limit gives a triangle, I'm shown that triangle, even if it's longer than `--digits`. A survey shows one that's at least as simple.
4. An area's triangles come simplest first, and none comes twice.
5. A search that finds nothing never tells me that no triangle exists. Only a survey calls an area impossible. It does so exactly when Tunnell's two counts differ, whatever my limit, and the counts that I'm shown are right.
6. If I ask for more than 100,000 extra triangles, I'm refused at once, even where nothing would be found.
7. `--digits N` only takes triangles out of the same run's list, and never one of N digits or fewer. Each that I'm shown is unchanged and keeps its number, and those and the number left out add up to the whole list.
8. A triangle in a list keeps me waiting about as long as any other of its length, whatever its shape. That means twice as long at most.
9. If the output can't be written, the exit code is 3 and standard error gets one line, whatever I asked for. A closed pipe, as with `| head`, ends the program quietly with 141.

## Other rules
- The area and the limit are whole numbers from 1 to 2⁶³ − 1, written with no commas or exponent.
- The limit applies to x in lowest terms, and to a negative numerator without its sign. It doesn't bound the sides.
- A list's search is on the area's own curve, even if the area has a square factor. So the area 600 needs a larger limit than the area 6 does, though its triangles have the same shapes.
- Four values of x give the same triangle. The one that's shown is the one that the smallest limit would find.
- Each triangle that's made is the simplest that the chords and tangents tried so far have led to. `66942299725290 17757046099350 --more 4` is a list that puts off a simpler one.
- A chord "through #1 and #2" may go through either point's mirror image in the x axis, which has the same triangle.
- `--help` comes before a clash of options, and a clash before a wrong value. So `--to` with `--more`, `-m` or `--digits` is refused by a line that names each option in the clash, even if one has its default value, a wrong one or none.
- A survey's last area can't be less than its first.
- A survey compares triangles after the core's have been scaled and put in lowest terms. So the core's simplest triangle isn't always the one that's scaled.
- In a survey, only the limit has commas in its digits.
- A whole side has no denominator.
- The exit code is 0 whatever a search finds or a survey decides, so that a script can't take it as a "no". It's 2 for a wrong command line. Running out of memory ends the program with 102, unless the system kills it first.
- A triangle whose sides fail a check isn't printed, though part of the list before it may have been.
- A side may have up to 400 million digits in its numerator or its denominator. A list would print terabytes before it got there.
