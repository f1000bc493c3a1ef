# Notes

## Open questions
- **Is a wrong glyph inside the brackets a "wrong neighbor" in rule 9?** Here it isn't, since README.md calls only what's outside them neighbors. Such a rule is usually listed as "blocked" too. But a place whose brackets fit is explained first, so `x [a b] y` is "no match" for `a b x a c y`, though only the c is wrong at the second place.

## Rules that must always hold
1. Every character of my headline can be traced, at every step, to the glyphs it became or the rule that removed it.
2. Nothing moves into or out of a cluster, and the clusters are my whole headline, in order.
3. When several rules match, the earliest in my file wins, and I'm shown all the others.
4. When I'm told that a neighbor stopped a rule, it really did, and a rule that matches is never called blocked.
5. Shaping ends, even if my rules undo each other.
6. I can read the screen whatever my terminal's font is: the headline appears only as glyph names and code points.
7. I'm never shown a half-shaped cluster: on the screen, every cluster took at most 1,000 steps, and no rule matches its result.
8. Rules are refused for their steps only if some cluster really needs more than 1,000. Otherwise the limit changes no step or glyph.
9. A rule that doesn't match, where just one neighbor is wrong, is never listed as "no match".

## Other rules
- The headline isn't normalized, since the exact characters are often the fault. Characters are numbered from 1, by code point.
- A headline that's empty or isn't UTF-8 is refused, with exit code 2. A rules file that can't be read or has a mistake gives 1, with the first mistake's line. The message spells out whatever isn't printable ASCII, as in `ka<U+200C>`.
- Rules that need too many steps give exit code 1, and the screen doesn't open. A mistake in the file or the headline is reported first. No cluster after the first that's over the limit is shaped.
- Names are ASCII letters, digits, `_`, `.` and `-`. No name is both a class and a glyph, no two rules or letters share a name, and `edge` is reserved. A class can't list itself. A name such as `uni200C` can't be given to a class, or to any letter but that character.
- A name in a class or pattern that no letter or rule gives is a warning on the bottom line, and not an error. That includes `uni200C`, if the file gives that character another name.
- A join sees only the letters of its own cluster, as they were typed. A rule doesn't see into another cluster either.
- A place in a pattern that fails is one fault, however many things are asked of it, even beyond the cluster's edge. That count decides the word in the list, the place that's explained and the step that Enter goes to. The explanation still has a row for each thing that's asked, with its own `ok` or `NO`.
- A rule that doesn't match is explained at the place with the fewest faults in its brackets, then the fewest in all, then the leftmost. The blame goes to the fault nearest the first bracketed glyph that's present, or of two, the left one.
- The list says "blocked" if that place has just one fault, "done" if the rule has already shaped the glyph, and otherwise "no match".
- Of two steps where a rule comes as near to matching, Enter goes to the first.
- The explanation needs a terminal of at least 14 rows, and the list of rules 15.
- A reload goes to the first step of the selected character's cluster, and keeps the selected rule by its name. If the file now has a mistake, needs too many steps, or is a pipe or a device, the old rules stay, and so do the cluster, the step and the selection. At 80 columns, the bottom line shows a refusal's cluster, rule and line, for a rule's name of up to 16 letters.
- The step panel shows at most 12 glyphs on each side of a change, and two rows of the rules that lost. It shows fewer if the lists would be left with under two rules, and counts the rest.
