# Finnish Endings Workshop

A full-screen terminal drill for Finnish noun endings. You get a noun and a meaning, and type the
combined form. The program builds the word from rules, in color, and works out which rule a wrong
answer left out. Then it picks new nouns that exercise that rule.

    käsi (hand)  →  on the hand
    > kätella

    Not quite. It's kädellä
    ✓ stem
    ✓ ending
    ✗ consonants  You kept t, but a weak ending needs t → d.
    ✗ vowels      You used back vowels, but this word takes front ones.

    noun          käsi         hand
    stem          käte         endings go on this stem
    consonants    käde         t weakens to d before -llA
    ending        käde + llA   the adessive: on the …
    vowels        kädellä      ä is a front vowel, so A is ä

## Running it

    stet build
    tmp/main              # uses your own stock, which starts as the built-in one
    tmp/main words.txt    # uses the stock in that file. If only its folder exists, your first edit creates it
    tmp/main --only inessive,elative    # drills just those endings, with or without a file

| Key | What it does |
|-|-|
| Enter | Checks your answer, and then moves on |
| `;` | Puts dots on the a or o before the cursor, or takes them off. In a meaning or a comment in the stock's editor, it's a plain semicolon |
| `?` | Shows or hides the rules |
| ↑ ↓ | Scroll, on a small screen |
| Tab | Switches between the drill and the stock |
| Esc | Goes back, or quits |

### Drilling a few endings
`--only` takes one or more of the stock's ending names, in any order, with commas between them. The
drill picks its questions from those endings for this run, and says `Only: inessive, elative`. If a
name is empty or unknown, the program lists the stock's endings and stops with exit code 2.

- Marking, the rules page, the editor and your saved stock still have every ending.
- If an edit or a reload removes a chosen ending, the drill goes on with the other chosen ones, or
  with every ending if none is left. One that's put back counts again.
- What you miss is still followed up. If no chosen ending practices it as well as another would, the
  other is asked, and the screen says why. For example, no genitive has a vowel to match, so with
  `--only genitive`, wrong vowels are practiced on other endings.

## Editing the stock
The built-in stock, [src/stock.txt](src/stock.txt), has 80 nouns and ten singular endings. Press Tab
to change, add or delete its lines. Each edit is checked and saved at once, and the selected noun is
shown with every ending. The file is written at your first edit, as
`~/.config/finnish-endings/stock.txt` (or under `$XDG_CONFIG_HOME`) unless you named one. After
that, any text editor will do as well.

    vowels A | a | ä
    neutral e
    neutral i
    change t | d
    ending inessive | ssA | weak | in the _
    ending illative | Vn | strong | into the _
    shape illative | hVn | one syllable
    noun lehti | leaf | stem lehte
    noun maantie | highway | front
    noun aika | time | weak aja
    noun kotimaa | homeland | illative kotimaahan

- In an ending, `A` is the back or front vowel that matches the word, and `V` repeats its last vowel.
- Before a `weak` ending, the longest `change` that fits just before the stem's last vowel is made.
- A noun with the field `front`, anywhere after its meaning, takes front vowels whatever its letters:
  *maantiellä*. A compound whose last part has only e and i needs it, since the letters can't show
  where that part begins. `V` still repeats the last vowel, and a listed word still overrides it.
- The last two nouns have exceptions: a stem for every weak ending, and a whole word for one ending.

A `shape` line gives an ending other letters, for the stems that meet one condition:

| Condition | The stem |
|-|-|
| `one syllable` | has all its vowels together |
| `long vowel` | ends in the same vowel twice |
| `two vowels` | ends in any two vowels |
| `ends ai ie` | ends in any of those groups of letters |

Shape lines may stand anywhere. The ending's first one that fits wins, and if none does, its own
letters are the shape. Every shape is as weak or strong as its ending, and a listed word overrides
them all. Conditions look at the noun's stem, before any consonant change or listed weak stem. They
can't see the parts of a compound, so *kotimaa* needs its illative listed, as it is above.

### If you saved a stock before there were shapes
It works as it did, and nothing is added to it. To get the shapes and the partitive, add these lines:

    ending partitive | A | strong | some of the _
    shape partitive | tA | two vowels
    shape illative | hVn | one syllable
    shape illative | hVn | ends ai ie uo yö
    shape illative | seen | long vowel

Then take the listed illatives off *maa*, *puu*, *tie* and *yö*, or they'll still be called
exceptions, and change these seven nouns to read:

    noun saari | island | stem saare | partitive saarta
    noun hevonen | horse | stem hevose | partitive hevosta
    noun varsi | handle | stem varte | partitive vartta
    noun käsi | hand | stem käte | partitive kättä
    noun vesi | water | stem vete | partitive vettä
    noun huone | room | stem huonee | partitive huonetta
    noun vene | boat | stem venee | partitive venettä

The built-in stock also has two new nouns, `noun kesäyö | summer night` and `noun kotityö | chore`.

### Where it's kept
The program may only touch its config folder and a file that you name. So it refuses to start if the
stock.txt in that folder is a link to somewhere else. To keep your stock elsewhere, either make the
whole `finnish-endings` folder a link, or name the file when you start.

## Limits
- The list to practice is cut off after one row, and the editor's preview after three.
- If you paste several lines into the editor, it shows only the last, though Enter saves them all.
- A save replaces the file, so if that has a hard link, its other name is left with the old stock.

## What's proved
These hold for any stock once it's loaded, with or without `--only`, and for any answer once it's
trimmed, in lower case and rid of characters that show nothing. The proofs stop at the values that
are handed to the screen, so all wording and drawing is only tested. They say nothing of a call that
panics.

- **The right word.** A listed word is always the right word. Failing that, a weak ending goes on the
  listed weak stem, if there is one. Any other word follows the rules above, as
  [src/rulebook.stet](src/rulebook.stet) states them. Which letters count as back, front or neutral
  vowels is only tested.
- **Nouns listed as `front`.** In every word that isn't listed, the ending has the front vowel of each
  pair. The vowels get no ✗ if your answer is the stem and the shape that you used, with those vowels.
  No ✗ advises back vowels for such a noun, or has them as the rule that you missed.
- **The shape.** A word that isn't listed has the first shape that fits its stem. If its ending has
  shape lines, one of the colored steps is about that shape.
- **Marking.** The question comes from the drill's stock. Your answer is marked right exactly when
  it's the right word, and the last colored step spells that same word.
- **Characters that show nothing.** Two answers that differ only in those are marked as the same
  answer. That the score and your practice are the same too, and that `;` and Backspace pass over
  such characters, is only tested.
- **Blame.** The slips that get a ✗ together reproduce your answer letter for letter, and without any
  one of them the rest wouldn't. A right answer has no ✗. An answer is left unexplained, with no ✓ or
  ✗, only if no combination of [the known slips](NOTES.md#other-rules) gives it. What each slip does
  to a word is only tested.
  - A wrong ending that's blamed is one of the stock's.
  - A shape is blamed only if you used the asked ending in another of its shapes. With any other
    ending or none, the shape gets no ✓ or ✗.
  - If you used another ending, the consonants get no ✗ when they're the ones that the asked ending
    calls for, whether you built on the stem or on the word. If the right word is a listed one,
    that's only tested.
  - An exception gets a ✓ only if your noun has one for the asked ending or the one you typed.
- **The rule behind a ✗** belongs to that check, and applies to the stem and ending that you typed.
  For a consonant change, it's the longest that fits, and for a shape, the first that fits the noun's
  stem. Unless the noun is listed as `front`, whether it names back or front vowels is only tested.
- **The advice behind a ✗** is true of the right word. If that word is listed, it's the only advice.
- **The next question** has a different noun, if the stock has one. With that noun, it exercises the
  first rule on your list to practice if any question can, then the second if one can do that too,
  and so on. The rules that you just missed are at the top of the list. A question exercises a rule
  if breaking just that rule gives a wrong answer, and a shape if its word takes that shape.
- **Chosen endings.** If the stock has an ending that the drill was told to keep to, the first
  question has such an ending, and so does any question when you have nothing to practice. Another
  ending is only asked to practice what you missed: it comes with a different noun, and no chosen
  question with a different noun exercises all the rules on your list that it does. The drill and the
  editor both start with the whole stock. It's only tested that a bad name is refused, that the names
  you typed reach the drill, and that they're still there when you come back from the editor.
- **Saving.** Only a save writes files, and it refuses a text that won't load. It also refuses if the
  file holds anything but the text that was last read or saved, or the new one. A save that succeeds
  puts the new text in use, and one that fails leaves the stock in use as it was. The proof stops at
  the library call that replaces the file, so it's only tested that the file's real contents are what
  is compared, and that the new text is what reaches it.
- **Reloading** either keeps the stock's text, or replaces it with one that was read from disk.

## What's only tested
- That the rules give real Finnish. Every built-in noun is compared with its inessive, illative and
  partitive written by hand, and three nouns with all ten forms. Every form of
  [the stock before shapes](test/older_stock.txt) is spelled as it was.
- Against [a plain model](src/model.tests) of the rules, on generated stocks that needn't be Finnish:
  - reading a stock, and what each slip does to a word
  - that any of a noun's stems with any shape of the stock's endings is explained
  - that the right word's stem with another ending, in any of its shapes, is one slip
  - which of two explanations is blamed, and which checks get a ✓
  - the advice in each ✗ sentence, by following it literally
  - the steps before the last, and that the screen shows the marks and the word
  - how earlier misses are kept in order and cleared, and the score
- That the difference and the right word can be read whole, on screens of 24 columns or more.
- That the ✗ sentences, the steps and the rules page lose no text on those screens, and split no word
  of up to 15 characters.
- The `Only:` line, the messages for a bad name, and that a lesson and a saved edit are the same with
  `--only` as without it.
- When the notice of a missing file comes and goes, and that a save names a missing folder.
- The rest of the wording, the colors, the keys, the stock's editor, and that an edit reaches the
  drill.
- That two runs can't both save over the same text, and that a save survives a failing disk. A change
  that another editor makes in the instant before the file is replaced can still be lost.
