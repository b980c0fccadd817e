# Finnish Endings Workshop

A full-screen terminal drill for Finnish noun endings. You get a noun and a meaning, and type the
combined form. The program builds the word from rules, in color, and works out which rule a wrong
answer left out. Then it picks new nouns that exercise that rule.

    käsi (hand)  →  on the hand
    > kätella

    Not quite. It's kädellä
    ✓ stem
    ✓ ending
    ✗ consonants  You kept t, but a weak ending needs t → d.
    ✗ vowels      You used back vowels, but this word takes front ones.

    noun          käsi         hand
    stem          käte         endings go on this stem
    consonants    käde         t weakens to d before -llA
    ending        käde + llA   the adessive: on the …
    vowels        kädellä      ä is a front vowel, so A is ä

## Running it

    stet build
    tmp/main              # uses your own stock, which starts as the built-in one
    tmp/main words.txt    # uses the stock in that file

| Key | What it does |
|-|-|
| Enter | Checks your answer, and then moves on |
| `;` | Puts dots on the a or o before the cursor, or takes them off |
| `?` | Shows or hides the rules |
| ↑ ↓ | Scroll, on a small screen |
| Tab | Switches between the drill and the stock |
| Esc | Goes back, or quits |

## Editing the stock
The built-in stock, [src/stock.txt](src/stock.txt), has 78 nouns and nine singular endings. Press Tab
to change, add or delete its lines. Each edit is checked and saved at once, and the selected noun is
shown with every ending. The file is written at your first edit, as
`~/.config/finnish-endings/stock.txt` (or under `$XDG_CONFIG_HOME`) unless you named one. After
that, any text editor will do as well.

    vowels A | a | ä
    neutral e
    neutral i
    change t | d
    ending inessive | ssA | weak | in the _
    ending illative | Vn | strong | into the _
    noun käsi | hand | stem käte
    noun aika | time | weak aja
    noun maa | land | illative maahan

- In an ending, `A` is the back or front vowel that matches the word, and `V` repeats its last vowel.
- Before a `weak` ending, the longest `change` that fits just before the stem's last vowel is made.
- The last two nouns have exceptions: a stem for every weak ending, and a whole word for one ending.

## What's proved
For any stock, and any answer once it's trimmed and in lower case:
- An answer is marked right exactly when it's the word that the program builds.
- A listed word is always the word that's built. Failing that, a listed weak stem is always the stem
  that's used before a weak ending.
- The slips that are blamed reproduce the answer letter for letter, and without any one of them the
  rest wouldn't. An answer is left unexplained only if no combination of the known slips gives it.
- The next question has a different noun, if the stock has one. It exercises the rule that's first
  in the list to practice, if any other noun does.
- Saving writes only a stock that loads, and a failed save leaves the stock in use as it was.

## What's only tested
- That the rules give real Finnish. Every built-in noun is compared with two forms written by hand,
  and three nouns with all nine.
- What each slip does to a word, which rule it's put down to, that a missed rule goes to the front
  of the list to practice, and which questions count as exercising it.
- Reading the stock, the keys, and all that's on the screen, including the colored steps.
- That a save doesn't overwrite a change made elsewhere, and survives a failing disk.
