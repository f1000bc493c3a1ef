# Notes

## Open questions
- **May an earlier rule fire after a later one?** The spec says that the earliest matching rule wins, so every step starts again from the first rule. An OpenType engine runs each lookup once, so a rule that removes a joiner can let an earlier rule fire here where it wouldn't in a font.
- **What ends rules that undo or feed each other?** The spec doesn't say. Here a rule never changes a glyph that it has already made or moved, or one made from such a glyph, so shaping ends with no limit on steps.
- **May a rule look into the next cluster?** The spec only forbids reordering across a boundary. Here a rule can't see across one either, so forms that depend on the place in a word can't be written.

## Rules that must always hold
1. Every character of my headline can be traced, at every step, to the glyphs it became or the rule that removed it.
2. Nothing moves into or out of a cluster, and the clusters are my whole headline, in order.
3. When several rules match, the earliest in my file wins, and I'm shown all the others.
4. When I'm told that a neighbor stopped a rule, it really did, and a rule that matches is never called blocked.
5. Shaping ends, even if my rules undo each other.
6. I can read the screen whatever my terminal's font is: the headline appears only as glyph names and code points.
