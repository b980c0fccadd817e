# Finnish Endings Workshop

A full-screen terminal drill for Finnish noun endings. You get a noun and a meaning, and type the
combined form. The program builds the word from rules, in color, and works out which rule a wrong
answer left out. Then it picks new nouns that exercise that rule.

    käsi (hand)  →  on the hand
    > kätella

    Not quite. It's kädellä
    ✓ stem
    ✓ ending
    ✗ consonants  You kept t, but a weak ending needs t → d.
    ✗ vowels      You used back vowels, but this word takes front ones.

    noun          käsi         hand
    stem          käte         endings go on this stem
    consonants    käde         t weakens to d before -llA
    ending        käde + llA   the adessive: on the …
    vowels        kädellä      ä is a front vowel, so A is ä

## Running it

    stet build
    tmp/main              # uses your own stock, which starts as the built-in one
    tmp/main words.txt    # uses the stock in that file, or says that your first edit will create it
    tmp/main --only inessive,elative    # drills just those endings, with or without a file

| Key | What it does |
|-|-|
| Enter | Checks your answer, and then moves on |
| `;` | Puts dots on the a or o before the cursor, or takes them off. In a meaning in the stock's editor, it's a plain semicolon |
| `?` | Shows or hides the rules |
| ↑ ↓ | Scroll, on a small screen |
| Tab | Switches between the drill and the stock |
| Esc | Goes back, or quits |

### Drilling a few endings
`--only` takes one or more of the stock's ending names, in any order, with commas between them. The
drill picks its questions from those endings for this run, and says `Only: inessive, elative`. If a
name is empty or unknown, the program lists the stock's endings and stops with exit code 2.

- Marking, the rules page, the editor and your saved stock still have every ending.
- If an edit or a reload removes a chosen ending, the drill goes on with the other chosen ones, or
  with every ending if none is left. One that's put back counts again.
- What you miss is still followed up. If no chosen ending practices it as well as another would, the
  other is asked, and the screen says why. For example, no genitive has a vowel to match, so with
  `--only genitive`, wrong vowels are practiced on other endings.

## Editing the stock
The built-in stock, [src/stock.txt](src/stock.txt), has 80 nouns and ten singular endings. Press Tab
to change, add or delete its lines. Each edit is checked and saved at once, and the selected noun is
shown with every ending. The file is written at your first edit, as
`~/.config/finnish-endings/stock.txt` (or under `$XDG_CONFIG_HOME`) unless you named one. After
that, any text editor will do as well.

    vowels A | a | ä
    neutral e
    neutral i
    change t | d
    ending inessive | ssA | weak | in the _
    ending illative | Vn | strong | into the _
    shape illative | hVn | one syllable
    noun lehti | leaf | stem lehte
    noun aika | time | weak aja
    noun kotimaa | homeland | illative kotimaahan

- In an ending, `A` is the back or front vowel that matches the word, and `V` repeats its last vowel.
- Before a `weak` ending, the longest `change` that fits just before the stem's last vowel is made.
- The last two nouns have exceptions: a stem for every weak ending, and a whole word for one ending.

A `shape` line gives an ending other letters, for the stems that meet one condition:

| Condition | The stem |
|-|-|
| `one syllable` | has all its vowels together |
| `long vowel` | ends in the same vowel twice |
| `two vowels` | ends in any two vowels |
| `ends ai ie` | ends in any of those groups of letters |

Shape lines may stand anywhere. The ending's first one that fits wins, and if none does, its own
letters are the shape. Every shape is as weak or strong as its ending, and a listed word overrides
them all. Conditions look at the noun's stem, before any consonant change or listed weak stem. They
can't see the parts of a compound, so *kotimaa* needs its illative listed, as it is above.

### If you saved a stock before there were shapes
It works as it did, and nothing is added to it. To get the shapes and the partitive, add these lines:

    ending partitive | A | strong | some of the _
    shape partitive | tA | two vowels
    shape illative | hVn | one syllable
    shape illative | hVn | ends ai ie uo yö
    shape illative | seen | long vowel

Then take the listed illatives off *maa*, *puu*, *tie* and *yö*, or they'll still be called
exceptions, and change these seven nouns to read:

    noun saari | island | stem saare | partitive saarta
    noun hevonen | horse | stem hevose | partitive hevosta
    noun varsi | handle | stem varte | partitive vartta
    noun käsi | hand | stem käte | partitive kättä
    noun vesi | water | stem vete | partitive vettä
    noun huone | room | stem huonee | partitive huonetta
    noun vene | boat | stem venee | partitive venettä

The built-in stock also has two new nouns, `noun kesäyö | summer night` and `noun kotityö | chore`.

### Where it's kept
The program may only touch its config folder and a file that you name. So it refuses to start if the
stock.txt in that folder is a link to somewhere else. To keep your stock elsewhere, either make the
whole `finnish-endings` folder a link, or name the file when you start.

## What's proved
For any stock, and any answer once it's trimmed and in lower case:
- **The right word.** A listed word is always the right word. Failing that, the right word is the
  ending on the listed weak stem, if the ending is weak and there is one. Any other word follows the
  rules above, as [src/rulebook.stet](src/rulebook.stet) states them. Which letters count as back,
  front or neutral vowels is only tested.
- **The shape.** A word that isn't listed has the first shape that fits its stem. If its ending has
  shape lines, there's a step that explains that shape. The step's wording is only tested.
- **Marking.** The question comes from the stock that's in use. An answer is marked right exactly
  when it's the right word, and the last colored step spells that same word.
- **Blame.** The checks that are marked ✗ are slips that reproduce the answer letter for letter, and
  without any one of them the rest wouldn't. None of those is left out or marked ✓. A wrong ending
  that's blamed is one of the stock's. A right answer has no ✗. An answer is left unexplained only if
  no combination of the known slips gives it, and then it has no ✓ or ✗. What each slip does to a
  word is only tested.
- **A shape is blamed** only if the asked ending was used, and another of its shapes, with the other
  slips, spells the answer. With any other ending or none, the shape gets no ✓ or ✗.
- **With another ending,** the consonants don't get a ✗ if they're the ones that the asked ending
  calls for, whether the answer was built on the stem or on the word. If the right word is a listed
  one, that's only tested.
- **The rule behind a ✗** belongs to that check, and applies to the stem and ending that were typed.
  For a consonant change, it's the longest that fits, and for a shape, the first that fits the noun's
  stem. Which side it names for vowels is only tested. An exception gets a ✓ only if the question or
  the typed ending has one.
- **The advice behind a ✗** is true of the right word, and if that word is listed, it's the only
  advice. Putting it into a sentence is only tested.
- **The next question,** after any answer or a change of nouns or rules, has a different noun if the
  stock has one. If any such question exercises a rule that was just missed, the next one does too,
  unless it exercises a rule higher on the list that the other doesn't. So if one covers them all,
  the next one does. The same goes for the older rules on the list to practice. A question
  exercises a shape exactly when its word takes that shape, of an ending that has shape lines.
- **Chosen endings.** If the stock has a chosen ending, the first question has one, and so does any
  that's picked with no rule to practice. Another ending is only asked on a different noun, and only
  if each chosen question with a different noun leaves out some rule to practice that it exercises.
  The drill keeps its choice through any change of stock. Both screens start with the whole stock,
  and all of the above holds whatever is chosen. A name that `--only` accepts is an ending of the
  stock. That the names you typed are the ones that reach the drill is only tested.
- **Saving.** Only a save writes files, and only a text that loads. A save that succeeds puts that
  text in use, and has passed a check that refuses any contents but the text that was last read or
  saved, or the new one. That the check is given the file's real contents, and that the text reaches
  the file, is only tested. A failed save leaves the stock in use as it was.
- **Reloading** either keeps the stock's text, or replaces it with one that was read from disk.

The proofs stop at the values that are handed to the screen, and at the library call that replaces
the file. They say nothing of a call that panics.

## What's only tested
- That the rules give real Finnish. Every built-in noun is compared with its inessive, illative and
  partitive written by hand, and three nouns with all ten forms. Every form of
  [the stock before shapes](test/older_stock.txt) is spelled as it was.
- Against [a plain model](src/model.tests) of the rules, on generated stocks that needn't be Finnish:
  - reading a stock, and what each slip does to a word
  - that any of a noun's stems with any shape of the stock's endings is explained
  - that the right word's stem with another ending, in any of its shapes, is one slip
  - which of two explanations is blamed, and which checks get a ✓
  - the advice in each ✗ sentence, by following it literally
  - the steps before the last, and that the screen shows the marks and the word
  - how earlier misses are kept in order and cleared, and the score
- That the difference and the right word can be read whole, on screens of 24 columns or more.
- The `Only:` line, the messages for a bad name, and that a lesson and a saved edit are the same with
  `--only` as without it.
- When the notice of a missing file comes and goes.
- The rest of the wording, the colors, the keys, the stock's editor, and that an edit reaches the
  drill.
- That two runs can't both save over the same text, and that a save survives a failing disk. A change
  that another editor makes in the instant before the file is replaced can still be lost.
