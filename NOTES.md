# Notes

## Open questions
None.

## Rules that must always hold
1. Every character of my headline can be traced, at every step, to the glyphs it became or the rule that removed it.
2. Nothing moves into or out of a cluster, and the clusters are my whole headline, in order.
3. The earliest matching rule in play wins, and I'm shown every other rule that matches, in play or not.
4. When I'm told that a neighbor stopped a rule, it really did, and a rule that matches, in play or not, is never called blocked.
5. Shaping ends, even if my rules undo each other.
6. I can read the screen whatever my terminal's font is: the headline appears only as glyph names and code points, and the bottom line spells out whatever isn't printable ASCII.
7. I'm never shown a half-shaped cluster: on the screen, every cluster took at most 1,000 steps, and no rule in play matches its result.
8. Rules, or a switch, are refused for their steps only if some cluster really needs more than 1,000. Otherwise the limit changes no step or glyph.
9. A rule that doesn't match, where just one neighbor is wrong, is never listed as "no match". A glyph inside the brackets isn't a neighbor.
10. A rule never fires while its feature is off, or after a later feature's rule has fired in that cluster.
11. A file without features is shaped and explained with every rule in play at every step, and no word about features.
12. Repeating a search visits every hit, in order, and no other cluster.
13. A search never changes the rules, the features that are off, or the selected rule.
14. When I'm told why a rule never fires, it matches just before the step that's named, and never again in play after it.
15. I'm never warned about a name that some headline can produce.
16. No glyph, at any step, has a class's name or the name `edge`.

## Other rules
- The headline isn't normalized, since the exact characters are often the fault. Characters are numbered from 1, by code point.
- A headline that's empty or isn't UTF-8 is refused, with exit code 2. A rules file that can't be read or has a mistake gives 1, with the first mistake's line. The message spells out whatever isn't printable ASCII, as in `ka<U+200C>`.
- Rules that need too many steps give exit code 1, and the screen doesn't open. A mistake in the file, the headline or `--off` is reported first. No cluster after the first that's over the limit is shaped.
- Names are ASCII letters, digits, `_`, `.` and `-`. No name is both a class and a glyph, no two rules, letters or features share a name, and `edge` is reserved. A class can't list itself. A name such as `uni200C` can't be given to a class, or to any letter but that character.
- A rule isn't blamed for the name that its ending gives while its first place is `!class` and that class has a mistake. The class's line is reported.
- The warning about a name that isn't given covers joins too. It includes `uni200C`, if the file gives that character another name.
- A join sees only the letters of its own cluster, as they were typed. A rule doesn't see into another cluster either.
- A place in a pattern that fails is one fault, however many things are asked of it, even beyond the cluster's edge. That count decides the word in the list, the place that's explained and the step that Enter goes to. The explanation still has a row for each thing that's asked, with its own `ok` or `NO`.
- A rule that doesn't match is explained at the place with the fewest faults in its brackets, then the fewest in all, then the leftmost. The blame goes to the fault nearest the first bracketed glyph that's present, or of two, the left one.
- "Elsewhere" lists the blockers of the rule's other places, nearest first, but not the one that's already named. With no others, the line isn't shown. Blockers that read the same are one, such as two parts `a(1)` of a split glyph, or two places beyond the same edge.
- The list says "blocked" if that place has just one fault, "done" if the rule has already shaped the glyph, and otherwise "no match". That goes for a rule whose feature is over, too.
- A rule whose feature is off is "off", and never "too late". Those two kinds are one group on the "also" line and in `a`. At a result, that line takes the place of "no rule matches".
- Of two steps where a rule that never matches in play comes as near to it, Enter goes to the first. For a rule that's off, it goes to the first step where it would match, or else comes nearest, and no further than for any other rule.
- If none of a rule's bracketed glyphs appears until its feature is over, Enter goes to the first step of a later feature. It stays put only if none of them is ever in the cluster.
- `--off` may be given more than once, and may repeat a name. An empty name is an unknown one. A mistake in the file is reported before an unknown name.
- `f` does nothing in the list of characters. A feature with no rules can only be switched off by `--off`.
- The features that are off are named in the top border, in the file's order.
- The explanation needs a terminal of at least 14 rows, and the list of rules 15.
- A reload goes to the first step of the selected character's cluster, and keeps the selected rule by its name. If the file now has a mistake, needs too many steps, or is a pipe or a device, the old rules stay, and so do the cluster, the step and the selection. At 80 columns, the bottom line shows a refusal's cluster, rule and line, for a rule's name of up to 16 letters, after `f` as after `r`.
- The step panel shows at most 12 glyphs on each side of a change, and two rows of the rules that lost. It shows fewer if the lists would be left with under two rules, and counts the rest.
- A search compares code points, and isn't normalized either. Backspace takes back one code point. A text that's too long for its row loses whole characters, never part of a `<U+0915>`.
- A paste is added to the prompt as it arrives, so a line break in it is text, and doesn't start the search.
- While the prompt is open, keys that aren't text, such as the arrows and Tab, do nothing, and the mouse can't change the selection. Ctrl-Z and Ctrl-L still work.
- The last search is kept through Esc, `f` and `r`, and its hits are found afresh each time.
