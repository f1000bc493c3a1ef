# From Letters to Glyphs

This terminal program helps a news site's developer find out why part of a headline is drawn wrongly. In many Indian scripts, consonants join into combined shapes, and some vowel signs are drawn before the letter that they follow. You give the program a file of a font's rules, and a headline. It shows each step that turns the letters into glyphs, and what stopped any rule that didn't fire. It shows glyphs by their names, so your terminal's font doesn't matter.

## How a headline is shaped

The headline is first split into *clusters*, which are roughly syllables. Each cluster is then shaped by itself, one *step* at a time. At each step one rule *fires*, and replaces, moves or removes some glyphs. What's left after the last step is the cluster's *result*.

Rules may be grouped into *features*, which a cluster goes through in order. Once none of a feature's rules matches, that feature is *over* for the cluster. You can also switch a feature *off*, to see what it does. A rule is *in play* unless its feature is over or off. Of the rules in play that match, the earliest in the file fires.

## Why is this cluster drawn wrongly?

Suppose that शिक्षा is drawn with its ka and ssa side by side, where they should join into one shape. Build the program, and open the headline. These commands work in bash or zsh, and the escapes put an invisible character into the headline, as a paste might.

    stet build
    tmp/main examples/devanagari.rules $'शिक्\xe2\x80\x8cषा नीति'

1. **Find the cluster.** The top panel shows each cluster as it was typed and as it's drawn. The second is drawn as `ka virama`, so press `n` to go there.
2. **Select the rule that should have fired.** Press `↓` twice for `kssa`, which joins ka and ssa. The screen now looks like this:

```
╭ Cluster 2 of 6 ──────────────────────────────────────────────────────────────╮
│ typed   sha i_sign │ ka virama zwnj │ ssa aa_sign │ space │ na ii_sign │ ta… │
│ drawn   i_sign sha │ ka virama      │ ssa aa_sign │ space │ na ii_sign │ i_… │
╰──────────────────────────────────────────────────────────────────────────────╯
╭ Step 1 of 1 ─────────────────────────────────────────────────────────────────╮
│ rule    joiners in reorder  [joiner]                                         │
│ before  ka(3) virama(4) [zwnj(5)]                                            │
│ after   ka(3) virama(4) []                                                   │
│ also    no other rule matches                                                │
╰──────────────────────────────────────────────────────────────────────────────╯
╭ Rules ──────────────────────╮╭ Why ──────────────────────────────────────────╮
│Rule         Now       Fires ││ kssa in conjuncts, line 36: [ka virama ssa]   │
│stray-sign   blocked        ┃││ -> k_ssa                                      │
│nukta        blocked        ┃││ Blocked by zwnj(5).                           │
│kssa         blocked        ┃││ The rule needs ssa there. It found character  │
│jnya         no match       ┃││ 5, zwnj (U+200C).                             │
│reph         no match       ┃││       finds      needs                        │
│shra         no match        ││   ok  ka(3)      [ka]                         │
│rakar        blocked         ││   ok  virama(4)  [virama]                     │
│tta          no match        ││   NO  zwnj(5)    [ssa]                        │
│dya          no match        ││ It never matches in this cluster.             │
│ddha         no match        ││                                               │
╰─────────────────────────────╯╰───────────────────────────────────────────────╯
←→ step  n/p cluster  ↑↓ select  Tab rules/characters  ? help  q quit
```

3. **Read the explanation.** The panel named "Why" says that `kssa` needs `ssa` where it finds `zwnj(5)`. That's the glyph for character 5 of the headline, which is a zero-width non-joiner.
4. **Trace the character.** Press Tab, and then `↓` twice. The trace says that the rule `joiners` removes it, so it's never drawn.
5. **Mend the headline or the rules.** Here the headline is at fault. Press `q`, and open it without that character. The second cluster is now drawn as `k_ssa aa_sign`.

       tmp/main examples/devanagari.rules 'शिक्षा नीति'

If a rule is at fault, edit the file and press `r`. If you aren't sure which step to look at, select the rule and press Enter.

Here are two more to try. Put `--` before a headline that starts with `-`.

    tmp/main examples/tamil.rules 'கொழும்பு'
    tmp/main --off conjuncts,reorder examples/devanagari.rules 'शिक्षा नीति'

## Reading the screen

The list of rules has a word for each rule at the step that you're on.

| Word | Meaning |
|-|-|
| fires | It's the earliest rule in play that matches. |
| outranked | It matches in play, but loses to an earlier rule. |
| too late | It matches, but its feature is over. Its explanation gives the latest step that made it match, and Enter shows what stopped it while it could still fire. |
| off | Its feature is off. Its explanation still says whether it would match, or what blocks it. |
| blocked | Its pattern fails in just one place. |
| done | It has already shaped the glyph, and never does so twice. |
| no match | Its pattern fails in several places, or nothing that it changes is in the cluster. |

The step's "also" line names the other rules that match: those that lose, and then those that are too late or off. If they don't all fit, it counts the rest, and `a` lists them.

An explanation ends with what becomes of the rule in this cluster. If the rule matches in play but never fires, that's the last step where it matches, and that step's winner: `It never fires in this cluster: it last matches at step 2, where kssa wins.`

## Keys

| Key | Does |
|-|-|
| `→` `l` Space, `←` `h` | Next or previous step, carrying on through the clusters |
| `n`, `p` | Next or previous cluster |
| `/` | Find a cluster by a name, or by a piece of the headline |
| `↑`, `↓` | Select a rule to see why it does or doesn't fire, or a character to trace it |
| `a` | List all the rules that match at this step |
| `f` | In the list of rules, switch the selected rule's feature off, or on again |
| Tab | Switch between rules and characters |
| Enter | Go to the step where the selected rule first fires, last loses, or comes nearest to matching, but no further than the first step of a later feature |
| Page Up, Page Down | Scroll the explanation, or the help |
| `r` | Read the rules file again, after you've edited it |
| `?`, `q` | Help, quit |

## Finding a cluster

Press `/`, type or paste some text, and press Enter. Backspace takes back a character, and Esc closes the prompt. A cluster is a *hit* if either is true:
- The text is the whole name of one of its typed letters, such as `zwnj`, or of a glyph that it's now drawn as.
- The text occurs in the headline, beginning at one of the cluster's characters. It may run on into later clusters.

Case matters, and nothing is trimmed. The search starts at the next cluster, wraps around, and tries the current one last. The bottom line then says `Found i_sign: 2 of 2`, counting hits from the headline's start, or `Not found: sign`. Enter on an empty prompt repeats the last search.

Whatever isn't printable ASCII is shown as code points, as in `Find: <U+0915><U+094D>`. A text that doesn't fit the row loses its start.

## The rules file

The examples are small teaching fonts, written in this format. The program doesn't read OpenType files.

```
# Letters, by class. Give a code point or the character. A class may take several lines.
letters consonant: ka=U+0915 ra=र ssa=U+0937
letters mark:      virama=U+094D i_sign=U+093F zwj=U+200D

# A class of any glyphs, and of the classes above it.
class base: consonant k_ssa *.half

# A letter starts a new cluster, unless the cluster so far ends as a join says.
join marks:    consonant|mark + mark
join conjunct: consonant virama + consonant

# Shaping rules, in order. A rule changes what's in brackets. The rest are neighbors.
feature forms:
replace kssa:    [ka virama ssa] -> k_ssa
replace reph:    edge [ra virama] base -> reph
replace half:    [base virama] base|zwj -> *.half

feature reorder:
move    i-first: [i_sign] -> left over base
move    r-last:  [reph] -> right over base|i_sign
remove  joiner:  [zwj]
```

| In a pattern | Matches |
|-|-|
| `ka`, `consonant` | That glyph, or any in that class |
| `*`, `*.half` | Any glyph, or any whose name ends so |
| `edge` | The place beyond either end of the cluster |
| `a\|b`, `!a\|b` | Either one, or neither. As a neighbor, `!a` matches the edge too |

- After `->`, `*` is the name of the first glyph in the brackets, so `*.half` makes `ka.half`. Several names split a glyph, and each part stands for all of its characters.
- A move passes every glyph of the given kind that's in its way. It matches only if there's at least one.
- At each step, the earliest rule in play that matches anywhere in the cluster fires, at its leftmost match. Then the search starts again from the first rule of its feature.
- A rule never changes a glyph that it has made or moved, or one made from such a glyph.
- A character that the file doesn't list gets a name such as `uni200B`, which patterns can use.

### Features

`feature NAME:` starts a feature, which has the shaping rules down to the next such line. It may be empty, or share a name with a rule, class or glyph. Letters, classes and joins belong to no feature. A file needn't have features, but if it does, no shaping rule may stand above the first. A cluster never goes back to an earlier feature.

Switch a feature off with `f`, or start with `--off NAME,NAME`. An unknown name there gives exit code 2, and lists the features. The top border names the features that are off, in the file's order, and counts those that don't fit. After `f`, the bottom line says how many clusters are drawn differently, and which is the first. `r` keeps features off by name, and forgets names that are gone.

### Names

A name is *given* if any of these is true:
- It's a letter's name, or the name of a character that the file doesn't list.
- A rule makes it, written in full after `->`.
- A rule makes it by `*ENDING`, from a given name that fits the first place in that rule's brackets.

A glyph's name in a class, a join or a pattern gets a warning on the bottom line just when it isn't given. Nothing else counts: not the rule's other places, the order of rules or features, what's off, or that a rule never changes its own glyph. So you're never warned about a name that some headline can produce, but a given name may be one that none can.

A `*ENDING` in a class or pattern is checked more loosely, as if any rule could add its ending to any name. So `*.half.nukta` gets no warning in the Devanagari example, though `ja.half.nukta` does.

No glyph may have a class's name, or the name `edge`. If a `*ENDING` gives one, in the sense above, that's a mistake on the line of the earliest rule that adds the ending to make it.

### The limit on steps

A cluster may take at most 1,000 steps, in all features together. If a rule in play still matches after that, the rules are refused for this headline: the program doesn't open, `r` keeps the old rules, or `f` changes nothing. The message gives the first such cluster, and the rule that fired most often in its 1,000 steps, or the earliest in the file of those that tie:

    Cluster 2 tops 1,000 steps: s10, line 11

## Limits

- Standard input must be the terminal. If it's a pipe or a file, the program exits with 1.
- The explanation is blank at 36 columns or fewer, and the prompt is hidden at 10 rows or fewer. The explanation needs at least 14 rows, and the list of rules 15.
- CR alone doesn't end a line of the rules file. Use LF, or CR LF.
- Reloading a half-saved file switches on, without a message, the features that it lacks. They stay on once the whole file is back.

### What can still be slow

An ordinary 128 KB headline opens in about 0.1 s, and a dozen rules that each double a glyph are refused in 0.2 s. But the limit on steps only counts one cluster's. Each step searches the whole cluster for every rule, and keeps a copy of it, so these can take a long time, or use up memory:
- **A very long cluster.** One of 42,000 Devanagari letters takes 14 s to refuse, and one of 130,000 letters takes 1 GB.
- **Rules that split a glyph into very many parts.** With 100 parts each, they take 7 s and 400 MB to refuse. With 1,000, they take over a minute and several GB.
- **Many clusters that each stay under the limit.** A thousand clusters of 511 steps take 27 s and 2.3 GB.

More rules make each of these slower. A reload takes about as long as opening the same file and headline. After `r` or `f`, no key works until the headline is shaped or refused, even Ctrl-C.

Checking a name tries each rule that adds its ending. With 10,000 such rules and 10,000 such names, that takes under a second.

A search of the longest headline takes a few milliseconds, unless a long text matches, or nearly does, in many places. The worst case, 65,000 `a` in a headline of 130,000, takes about 1 s.

## What's proved

These are proved for every font and headline.
- **Clusters.** They're the whole headline, in order, and break just where the joins say. No step brings a character into a cluster or takes one to another.
- **Steps.** A cluster starts as it was typed. A step changes only the glyphs in its rule's brackets: a new glyph stands for exactly their characters, a move passes just the glyphs that it may, and a removal is put down to the rule that fired.
- **Traces.** At every step, each character is in a glyph or was removed. Its trace has just those glyphs and rules, and just the steps that had it in their brackets. No other step does anything to it.
- **Order.** At each step, the earliest rule in play that matches fires, at its leftmost match. Every other rule that matches is found, in play or not, and so is each one that matches the result. The explanation agrees on whether a rule fires, loses or is out of play, where it matches, and which rule beats it. It has just the steps where the rule fires.
- **Never fires.** A rule that never fires matches in play just before the step that's named, and never again after it. Enter goes to that step.
- **Features.** A rule never fires while its feature is off, or after a later feature's rule has fired in that cluster. A feature that's on isn't left while one of its rules matches. Without features, no rule that matches is out of play. Enter never goes past the first step of a later feature.
- **Too late, and off.** The list says "off" just when the rule's feature is off. Otherwise it says "too late" just when the rule matches and a later feature's rule has fired. Such a rule always has a cause, which is the latest step so far that made it match.
- **Switches.** A switch flips just one feature, goes to the first step, and keeps the rules, the cluster's number and the selection. One that's refused changes nothing. After a reload, just the features whose names were off are off.
- **Searches.** The hits are exactly the clusters described above. A search opens the next hit at its first step, wrapping around and passing over none, so repeating it visits every hit in order. Its number and the total are exact. With no hit, nothing moves. A search never changes the rules, the features that are off, or the selected rule.
- **Patterns.** A rule asks for each place that was read from its line, in order, and a move also for a glyph to pass. It asks for nothing else.
- **Blame.** A rule that matches is never called blocked. Any other rule gets a blocker, unless none of its bracketed glyphs is in the cluster. The blocker really is wrong at the step you're on, for the reason that's given, and the rule can't match there while it stays. The place and the blocker are the nearest, as NOTES.md defines that.
- **One wrong neighbor.** If a rule's brackets fit somewhere, and just one place beside them fails, the list doesn't say "no match".
- **Shaping ends.** Unless the rules are refused, every cluster took at most 1,000 steps, and no rule in play matches its result. If no rule splits a glyph, a cluster takes at most as many steps as its letters times the font's rules. Each rule that splits multiplies that bound by its number of parts.
- **Refusals.** Rules are refused for their steps only if a rule in play still matches after some cluster's 1,000th step. The refusal has the first such cluster, and the rule that fired most often in those steps, or the earliest that ties. A refused font leaves the old rules, the cluster, the step and the selection as they were.

## What's only tested

The proofs stop in four places.
- They take the rules as they were read and the letters as they were named. They also trust the code that says whether a name fits a place in a pattern or a join. That the rules are in their features' order is checked each time a headline is shaped.
- They don't cover the keys. It's only tested that `f` switches the selected rule's feature and not another, that `r` uses the new rules, that both keep your headline, and that Enter in the prompt starts the search.
- They end before the screen, so its wording, layout and messages aren't proved. Of the words in the list of rules, only what's said above is proved. The rest of the choice among "fires", "outranked", "blocked", "done" and "no match" is only tested.
- They don't rule out a crash. Indexes and arithmetic are checked at run time, and memory can run out.

A separate, slow model is compared with the program on random fonts. It checks the proved answers again, and it also tests these:
- The rules and their features are read as they're written, and the letters are named as the file says.
- A name fits just the places in a pattern or a join that it should.
- Of two neighbors that are equally near, the left one is blamed.
- Just the names that aren't given get a warning, and just the endings that give a reserved name are refused.
- Enter and `/` go to the right step or cluster, and a search says what it found.
- A refusal has the right message, and `f` counts the clusters that it changed.
- The screen shows a step's winner, its other matches and its bracketed glyphs.
- The screen gives a rule's state, its blockers here and elsewhere, the step that made it match too late, and what becomes of it.

Other tests use random input.
- Every short headline is shaped with random fonts. No glyph that comes of it has a name that's warned about, a class's name or the name `edge`.
- Random keys are pressed, on random headlines and at random sizes. The screen shows only ASCII, and its own borders and arrows.
- A random character is put into the rules file. A reload's message is still ASCII.
- Random text is searched for, at random widths. The prompt and the search's message each take one row, which is ASCII but for `…`.

The rest is tested by examples.
- The first mistake in a rules file is the one that's reported.
- A refusal exits with 1 before the screen opens, or else fits the bottom line.
- A crowded screen names or counts every rule that loses, and `a` lists them all. The top border names or counts every feature that's off.
- Paging shows every row of an explanation or the help.
- Reasons and traces have the expected wording.
- Typing and pasting work in the prompt, and a long text is cut at the right place.
- `--off`, reloading and the other keys do what this page says.
- The built program takes about as long to reload a large file or headline as to open it.
