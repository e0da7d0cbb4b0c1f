# Notes

## Open questions
- **What does the search limit bound?** SPEC.md doesn't say. Here it bounds the numerator and the denominator of a point's x, in lowest terms, on the curve y² = x³ − area²·x. That's the usual height of a point. It doesn't bound the sides.
- **What makes a triangle simpler?** Here it's a smaller numerator in the hypotenuse, which is the largest number that the triangle is written with. A tie goes to the smaller denominator.
- **How many triangles should be made?** One point leads to endlessly many. Here it's five beyond those that the search found, unless `--more` says otherwise.

## Rules that must always hold
1. Every triangle that I'm shown is a right triangle, with exactly the area that I asked for.
2. Every side is a positive fraction in lowest terms.
3. If a point within my limit gives a triangle, I'm shown that triangle.
4. The triangles come simplest first, and none comes twice.
5. A search that finds nothing never tells me that no triangle exists.
