# Reviews

## 2027-01-06, at 46c3be5
I found one small bug, and none in searching.

### Bug: a glyph made by `*ENDING` can have a class's name
Open this file with the headline `ab`, and press `→` and `↓`:

    letters l: a=a b=b
    join j: l + l
    class a.alt: b
    replace alt: [a] -> *.alt
    replace next: a.alt [b] -> c

**Right answer:** a mistake on line 4, since NOTES.md says that no name is both a class and a glyph. With `-> a.alt` on that line, which makes the same glyph, the program exits with 1 and says `line 4: 'a.alt' is a class, so it can't be a glyph`.

**What it did:** it opened with no warning, and drew `a.alt b`. Its explanation of `next` contradicts itself:

    Blocked by a.alt(1).
    The rule needs a.alt there. It found a.alt, which was shaped by alt.

Likewise, `[ed] -> *ge` makes a glyph named `edge`, which NOTES.md reserves.

### For the owner to decide
I saw each of these. None breaks a written rule, and most are named in README.md or NOTES.md.
- **Ctrl-C waits for shaping.** With nine rules of `[a] -> * *` and a headline of 1,000 `a`, it opened in 22 s. After `r`, Ctrl-C took 27 s to quit. Refusing a cluster of 42,000 letters took 9 s, and rules with 100 parts 3 s.
- **A reload of a half-saved file forgets what's off.** Start with `--off forms`, cut the Devanagari file short above `feature forms:`, and press `r`. Restore it, and press `r` again. `forms` is now on, the selection is the first rule, and no message says so. An empty file gets just `Reloaded the rules.`
- **A search can miss what looks the same.** U+095B doesn't find U+091C U+093C, though both are ज़. Nor can you search for a code point as the screen writes it: in a headline that has `zwnj`, `U+200C` and `uni200C` aren't found. Typing `<U+091C>` says `Not found: <U+091C>`, though that character is there.
- **"The rule would match" doesn't mean that it would fire.** Open U+0915 094D 200D 0937 with `--off conjuncts,forms`. At the result, `kssa` "would match". After `f`, it's "too late".
- **One stray joiner can leave a rule as "no match".** In the Tamil example, U+0BB8 0BCD 200D 0BB0 0BC0 lists `shrii` so, since the joiner is inside its brackets and splits the cluster too. Its explanation does name the joiner.
- **A key straight after Esc cancels both.** If Esc and `n` arrive together, as they may over a slow link, the prompt stays open.
- **The prompt is invisible at 10 rows or fewer,** though it still takes the keys.
- **A file whose lines end in CR alone is one line.** The Devanagari example, which starts with a comment, then opens as a font with no letters or rules.

### What else I tried
I drove the built program in a terminal, and found nothing wrong with these:
- Searches, typed and pasted, with controls, line breaks, joiners, private-use characters, emoji and bytes that aren't UTF-8. Clicking, resizing, Ctrl-Z and Ctrl-C in the prompt, and pasting outside it.
- Fifty random runs of keys, clicks and searches. Each ended on the same screen whether it was sent at once or a key at a time, and the selected rule stayed in view.
- Reloading a file that was replaced, deleted, restored, or reached through a link that changed.
- Files with CRLF, a byte order mark, their content twice, odd blanks, punctuation as letters and malformed patterns. Odd uses of `--off`, and headlines that look like options.
- A 128 KB headline, a cluster of 40,001 letters, 10,000 rules, and clusters of 1,000 and 1,001 steps.
