# Notes

## Rules that must always hold
1. Every character of my headline can be traced, at every step, to the glyphs it became or the rule that removed it.
2. Nothing moves into or out of a cluster, and the clusters are my whole headline, in order.
3. The earliest matching rule in play wins, and I'm shown every other rule that matches, in play or not.
4. A rule never fires while its feature is off, or after a later feature's rule has fired in that cluster. In a file without features, every rule is always in play, and no step or explanation mentions features.
5. Shaping ends, even if my rules undo each other, and I'm never shown a half-shaped cluster. Either every cluster is finished within 1,000 steps, so that no rule in play matches its result, or the rules or the switch are refused. They're refused for their steps only if some cluster really needs more.
6. When I'm told that a neighbor stopped a rule, it really did. A rule that matches, in play or not, is never called blocked, and one with just one wrong neighbor is never listed as "no match". A glyph inside the brackets isn't a neighbor.
7. When I'm told why a rule never fires, it matches just before the step that's named, and never again in play after it.
8. I can read the screen whatever my terminal's font is: the headline appears only as glyph names and code points, and the bottom line spells out whatever isn't printable ASCII.
9. Repeating a search visits every hit, in order, and no other cluster. A search never changes the rules, the features that are off, or the selected rule.
10. I'm never warned about a name that some headline can produce.
11. No glyph, at any step, has a class's name or the name `edge`.

## Other rules

### Starting
- Neither the headline nor a search is normalized, since the exact characters are often the fault. Characters are compared by code point, and numbered from 1.
- A headline that's empty or isn't UTF-8 gives exit code 2. A rules file that can't be read or has a mistake gives 1, with the first mistake's line, and so do rules that need too many steps, with their own message. A message spells out whatever isn't printable ASCII, as in `ka<U+200C>`.
- A mistake in the file is reported before an unknown name after `--off`. Those, and a bad headline, come before rules that need too many steps. No cluster after the first that's over the limit is shaped.
- `--off` may be given more than once, and may repeat a name. An empty name is an unknown one.

### The rules file
- Names are ASCII letters, digits, `_`, `.` and `-`. No name is both a class and a glyph, no two rules, letters or features share a name, and `edge` is reserved. A class can't list itself.
- A name such as `uni200C` can't be given to a class, or to any letter but that character. If the file gives that character another name, using `uni200C` gets a warning.
- A rule isn't blamed for the name that its ending gives while its first place is `!class` and that class has a mistake. The class's line is reported.
- Neither a join nor a rule sees into another cluster. A join sees the letters as they were typed.

### Explanations
- A place in a pattern that fails is one fault, however many things are asked of it, even beyond the cluster's edge. That count decides the word in the list, the place that's explained and the step that Enter goes to. The explanation has a row for each thing that's asked, with its own `ok` or `NO`.
- A rule that doesn't match is explained at the place with the fewest faults in its brackets, then the fewest in all, then the leftmost. The blame goes to the fault nearest the first bracketed glyph that's present, or of two, the left one. That place and blame decide whether the list says "done", "blocked" or "no match", even if the rule's feature is over.
- "Elsewhere" lists the blockers of the rule's other places, nearest first, but not the one that's already named. With no others, the line isn't shown. Blockers that read the same are one, such as two parts `a(1)` of a split glyph, or two places beyond the same edge.
- A rule whose feature is off is "off", and never "too late". Those two kinds are one group on the "also" line and in `a`. At a result, that line takes the place of "no rule matches".
- The step panel shows at most 12 glyphs on each side of a change, and two rows of the rules that lost. It shows fewer if the lists would be left with under two rules, and counts the rest.

### Keys
- For a rule that never matches in play, Enter goes to the first step where it would match, or else the first where it comes nearest, and no further than the first step of a later feature. It goes to that later step if the rule's bracketed glyphs appear only after it. It stays put only if none of them is ever in the cluster.
- `f` does nothing in the list of characters. A feature with no rules can only be switched off by `--off`.
- A reload goes to the first step of the selected character's cluster, and keeps the selected rule by its name, or else selects the first. If the file can't be read, has a mistake, needs too many steps, or is a pipe or a device, the old rules stay, and so do the cluster, the step and the selection.
- At 80 columns, the bottom line shows a refusal's cluster, rule and line, for a rule's name of up to 16 letters, after `f` as after `r`.
- While the prompt is open, keys that aren't text, such as the arrows and Tab, do nothing, and the mouse can't change the selection. The exceptions are Ctrl-C, Ctrl-Z and Ctrl-L, and the prompt's own Enter, Esc and Backspace.
- A paste is added to the prompt as it arrives, so a line break in it is text, and doesn't start the search. Backspace takes back one code point. A text that's too long for its row loses whole characters, never part of a `<U+0915>`.
- The last search is kept through Esc, `f` and `r`, and its hits are found afresh each time.
