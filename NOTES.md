# Notes

## Open questions about the spec
- The spec gives no input format. We read an indented outline, in which an event is known by its name.
- Is a branch "repeated" if only its own name differs? We say yes: the same gate over the same causes is drawn once. If an event inside it has another name, it's drawn separately, so that no name is missing from the sheets.
- Does "a certain number" mean exactly that many? We take it as at least that many, since one more failure never repairs a machine.

## Rules that must always hold
1. Every failure that is enough by itself for the top fault is listed, and no other is.
2. A pair is listed exactly when the two together cause the top fault, and neither does alone.
3. A cause used in several branches is always the same event.
4. Each branch is drawn once, and following the triangles gives back the whole tree that I wrote.
5. Every triangle leads to exactly one drawn branch, which lists all the pages that refer to it.
6. A line is colored exactly when a listed failure or pair travels along it to the top fault.
7. Every page can be read: nothing overlaps, leaves the page or is cut short.
