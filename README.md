# Finnish Endings Workshop

A full-screen terminal drill for Finnish noun endings. You get a noun and a meaning, and type the
combined form. The program builds the word from rules, in color, and works out which rule a wrong
answer left out. Then it picks new nouns that exercise that rule.

    käsi (hand)  →  on the hand
    > kätella

    Not quite. It's kädellä
    ✓ stem
    ✓ ending
    ✗ consonants  You kept t, but a weak ending needs t → d.
    ✗ vowels      You used back vowels, but this word takes front ones.

    noun          käsi         hand
    stem          käte         endings go on this stem
    consonants    käde         t weakens to d before -llA
    ending        käde + llA   the adessive: on the …
    vowels        kädellä      ä is a front vowel, so A is ä

## Running it

    stet build
    tmp/main              # uses your own stock, which starts as the built-in one
    tmp/main words.txt    # uses the stock in that file, or says that your first edit will create it

| Key | What it does |
|-|-|
| Enter | Checks your answer, and then moves on |
| `;` | Puts dots on the a or o before the cursor, or takes them off. In a meaning in the stock's editor, it's a plain semicolon |
| `?` | Shows or hides the rules |
| ↑ ↓ | Scroll, on a small screen |
| Tab | Switches between the drill and the stock |
| Esc | Goes back, or quits |

## Editing the stock
The built-in stock, [src/stock.txt](src/stock.txt), has 78 nouns and nine singular endings. Press Tab
to change, add or delete its lines. Each edit is checked and saved at once, and the selected noun is
shown with every ending. The file is written at your first edit, as
`~/.config/finnish-endings/stock.txt` (or under `$XDG_CONFIG_HOME`) unless you named one. After
that, any text editor will do as well.

    vowels A | a | ä
    neutral e
    neutral i
    change t | d
    ending inessive | ssA | weak | in the _
    ending illative | Vn | strong | into the _
    noun käsi | hand | stem käte
    noun aika | time | weak aja
    noun maa | land | illative maahan

- In an ending, `A` is the back or front vowel that matches the word, and `V` repeats its last vowel.
- Before a `weak` ending, the longest `change` that fits just before the stem's last vowel is made.
- The last two nouns have exceptions: a stem for every weak ending, and a whole word for one ending.

The program may only touch its config folder and a file that you name. So it refuses to start if the
stock.txt in that folder is a link to somewhere else. To keep your stock elsewhere, either make the
whole `finnish-endings` folder a link, or name the file when you start.

## What's proved
For any stock, and any answer once it's trimmed and in lower case:
- **The right word.** A listed word is always the right word. Failing that, the right word is the
  ending on the listed weak stem, if the ending is weak and there is one. Any other word follows the
  rules above, as [src/rulebook.stet](src/rulebook.stet) states them. Which letters count as back,
  front or neutral vowels is only tested.
- **Marking.** The question comes from the stock that's in use. An answer is marked right exactly
  when it's the right word, and the last colored step spells that same word.
- **Blame.** The checks that are marked ✗ are slips that reproduce the answer letter for letter, and
  without any one of them the rest wouldn't. None of those is left out or marked ✓. A wrong ending
  that's blamed is one of the stock's. A right answer has no ✗. An answer is left unexplained only if
  no combination of the known slips gives it, and then it has no ✓ or ✗. What each slip does to a
  word is only tested.
- **With another ending,** the consonants don't get a ✗ if they're the ones that the asked ending
  calls for, whether the answer was built on the stem or on the word. If the right word is a listed
  one, that's only tested.
- **The rule behind a ✗** belongs to that check, and applies to the stem and ending that were typed.
  For a consonant change, it's the longest that fits. Which side it names for vowels is only tested.
  An exception gets a ✓ only if the question or the typed ending has one.
- **The advice behind a ✗** is true of the right word, and if that word is listed, it's the only
  advice. Putting it into a sentence is only tested.
- **The next question,** after any answer or a change of nouns or rules, has a different noun if the
  stock has one. If any such question exercises a rule that was just missed, the next one does too,
  unless it exercises a rule higher on the list that the other doesn't. So if one covers them all,
  the next one does. The same goes for the older rules on the list to practice.
- **Saving.** Only a save writes files, and only a text that loads. A save that succeeds puts that
  text in use, and has passed a check that refuses any contents but the text that was last read or
  saved, or the new one. That the check is given the file's real contents, and that the text reaches
  the file, is only tested. A failed save leaves the stock in use as it was.
- **Reloading** either keeps the stock's text, or replaces it with one that was read from disk.

The proofs stop at the values that are handed to the screen, and at the library call that replaces
the file. They say nothing of a call that panics.

## What's only tested
- That the rules give real Finnish. Every built-in noun is compared with two forms written by hand,
  and three nouns with all nine.
- Against [a plain model](src/model.tests) of the rules, on generated stocks that needn't be Finnish:
  - reading a stock, and what each slip does to a word
  - that any of a noun's stems with any of the stock's endings is explained
  - that the right word's stem with another ending is one slip
  - which of two explanations is blamed, and which checks get a ✓
  - the advice in each ✗ sentence, by following it literally
  - the steps before the last, and that the screen shows the marks and the word
  - how earlier misses are kept in order and cleared, and the score
- That the difference and the right word can be read whole, on screens of 24 columns or more.
- When the notice of a missing file comes and goes.
- The rest of the wording, the colors, the keys, the stock's editor, and that an edit reaches the
  drill.
- That two runs can't both save over the same text, and that a save survives a failing disk. A change
  that another editor makes in the instant before the file is replaced can still be lost.
