# Reviews

## 2027-01-06, at 46c3be5
I found one small bug, and none in searching.

### Bug: a glyph made by `*ENDING` can have a class's name
Open this file with the headline `ab`, and press `→` and `↓`:

    letters l: a=a b=b
    join j: l + l
    class a.alt: b
    replace alt: [a] -> *.alt
    replace next: a.alt [b] -> c

**Right answer:** a mistake on line 4, since NOTES.md says that no name is both a class and a glyph. With `-> a.alt` on that line, which makes the same glyph, the program exits with 1 and says `line 4: 'a.alt' is a class, so it can't be a glyph`.

**What it did:** it opened with no warning, and drew `a.alt b`. Its explanation of `next` contradicts itself:

    Blocked by a.alt(1).
    The rule needs a.alt there. It found a.alt, which was shaped by alt.

Likewise, `[ed] -> *ge` makes a glyph named `edge`, which NOTES.md reserves.

### For the owner to decide
I saw each of these. None breaks a written rule, and most are named in README.md or NOTES.md.
- **Ctrl-C waits for shaping.** With nine rules of `[a] -> * *` and a headline of 1,000 `a`, it opened in 22 s. After `r`, Ctrl-C took 27 s to quit. Refusing a cluster of 42,000 letters took 9 s, and rules with 100 parts 3 s.
- **A reload of a half-saved file forgets what's off.** Start with `--off forms`, cut the Devanagari file short above `feature forms:`, and press `r`. Restore it, and press `r` again. `forms` is now on, the selection is the first rule, and no message says so. An empty file gets just `Reloaded the rules.`
- **A search can miss what looks the same.** U+095B doesn't find U+091C U+093C, though both are ज़. Nor can you search for a code point as the screen writes it: in a headline that has `zwnj`, `U+200C` and `uni200C` aren't found. Typing `<U+091C>` says `Not found: <U+091C>`, though that character is there.
- **"The rule would match" doesn't mean that it would fire.** Open U+0915 094D 200D 0937 with `--off conjuncts,forms`. At the result, `kssa` "would match". After `f`, it's "too late".
- **One stray joiner can leave a rule as "no match".** In the Tamil example, U+0BB8 0BCD 200D 0BB0 0BC0 lists `shrii` so, since the joiner is inside its brackets and splits the cluster too. Its explanation does name the joiner.
- **A key straight after Esc cancels both.** If Esc and `n` arrive together, as they may over a slow link, the prompt stays open.
- **The prompt is invisible at 10 rows or fewer,** though it still takes the keys.
- **A file whose lines end in CR alone is one line.** The Devanagari example, which starts with a comment, then opens as a font with no letters or rules.

### What else I tried
I drove the built program in a terminal, and found nothing wrong with these:
- Searches, typed and pasted, with controls, line breaks, joiners, private-use characters, emoji and bytes that aren't UTF-8. Clicking, resizing, Ctrl-Z and Ctrl-C in the prompt, and pasting outside it.
- Fifty random runs of keys, clicks and searches. Each ended on the same screen whether it was sent at once or a key at a time, and the selected rule stayed in view.
- Reloading a file that was replaced, deleted, restored, or reached through a link that changed.
- Files with CRLF, a byte order mark, their content twice, odd blanks, punctuation as letters and malformed patterns. Odd uses of `--off`, and headlines that look like options.
- A 128 KB headline, a cluster of 40,001 letters, 10,000 rules, and clusters of 1,000 and 1,001 steps.

## 2027-01-06, a second review, at 3afad9c
I looked where the first review didn't, and found three bugs. None changes the glyphs that are drawn.

### Bug 1: "It never fires" blames a rule that isn't the cause
Open the Tamil example with the headline க்ஷோ (U+0B95 0BCD 0BB7 0BCB), select `pulli`, and press Enter.

**Right answer:** `pulli` never fires because `kssa` takes its ka and virama, at step 2. With `kssa` commented out, `pulli` fires.

**What it did:** it went to step 1, and its explanation, which doesn't mention `kssa`, ended:

    It never fires in this cluster: it matches at step 1, but split-oo wins.

`split-oo` does win step 1, but it changes only the vowel sign, and `pulli` still matches afterwards. With `split-oo` commented out, `pulli` still never fires. No claim is broken, since they ask only for the first step where the rule matches. I count it as a bug because the sentence gives that step as the reason, and so sends the developer to edit the wrong rule.

### Bug 2: no warning for a name that no rule gives, if it has a known ending
Add this as line 55 of the Devanagari example, and open ज़्य (U+091C 093C 094D 092F):

    replace z-alt: [ja.half.nukta] -> z_alt

**Right answer:** `Line 55 uses ja.half.nukta, which isn't a class, a letter or a rule's result.` NOTES.md promises a warning for a name that no letter or rule gives. The real glyph is `ja.nukta.half`. The rule that adds `.nukta` takes only a consonant, so no headline can make this one.

**What it did:** it gave no warning, and listed `z-alt` as "no match". `virama.half`, `ka.half.half` and `*.half.nukta` get no warning either.

This smaller file gets none for `b.alt`. It does if line 2 ends `-> a.alt`, which makes the same glyph.

    letters l: a=a b=b
    replace one: [a] -> *.alt
    replace two: [b.alt] -> c

### Bug 3: `r` can take over a minute on a file that opens at once
Make this file, open it with the headline `a`, and press `r` without editing it:

    python3 -c 'for i in range(60000): print(f"letters han: h{i}=U+{0x20000+i:X}")' > big.rules

**Right answer:** it reloads in about the time that it took to open, since it reads and shapes the same things. README.md's list of what can be slow doesn't have this.

**What it did:** it opened in 0.07 s, and then answered no key for 78 s after `r`.

| Letters in one class | Opening | `r` |
|-|-|-|
| 2,000 | 0.03 s | 0.09 s |
| 11,172, the Hangul syllables | 0.04 s | 1.8 s |
| 20,992, the basic CJK block | 0.05 s | 7.6 s |
| 60,000 | 0.07 s | 78 s |

The same 60,000 letters in classes of 100 reload in 0.2 s. A font for Indian scripts alone is far too small to show this.

### For the owner to decide
- **It won't open unless standard input is the terminal, and doesn't say so.** `cat examples/devanagari.rules | tmp/main /dev/stdin कि` exits with 1 and says `can't use the terminal: the path or the operation is invalid`. An ordinary rules file gets the same if standard input is a pipe or a file, as it would be in a `while read` loop over headlines. `<(cat FILE)` as the rules file works.
- **A move that stops short doesn't blame what stopped it.** Open स्थिति with `--off forms`. `i-first` passes `tha` and stops at the virama, which is the fault in the drawing. At the result, it's "done" and "Blocked by i_sign(4)". The explanation has the virama only as one of two `NO` rows.
- **Rules with long names look alike in the list,** even at 130 columns. `akhand-ligature-0` and `akhand-ligature-1` are both `akhand-liga…`.
- **The explanation is blank at 35 columns,** and four letters wide at 40. NOTES.md gives only a least height.

### What else I tried
I drove the built program in a terminal, and found nothing wrong with these:
- 300 random fonts, with empty classes, `edge` and `!` in odd places, and very long names. Each got 120 random keys, mouse events, replaced files, and sizes from 0 by 0 to 300 by 60. I looked only for a panic or a hang.
- SIGTERM, SIGINT, SIGHUP and SIGQUIT, which each put the terminal back, and closing the terminal. An empty environment, `TERM=dumb`, `NO_COLOR` and `LC_ALL=C`.
- A folder, UTF-16 and Latin-1 as the rules file, a file whose name isn't ASCII or isn't UTF-8, and malformed code points.
- Paging the help and a list of 80 matches, clicking behind a dialog, and reloading from no rules to some.
- Traces and character numbers past 999, and a glyph split into 30 parts.
- 10,000 classes, classes nested 2,000 deep, 5,000 features, 10,000 joins, and Enter in a cluster of 900 steps. Each took under a second. After 3,000 reloads and switches, memory had peaked under 5 MB.
