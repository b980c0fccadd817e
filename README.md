# Finnish Endings Workshop

This is a full-screen terminal drill for learners of Finnish. Finnish adds an ending to a noun where
English says "in" or "from", and the noun may change as the ending goes on. The drill gives you a
noun and a meaning, and you type the combined word. It then builds that word in color, works out
which rule a wrong answer left out, and picks new nouns that exercise that rule.

## Try it
The nouns and rules come from a text file, which is called the *stock*. Questions are picked at
random, so this example makes a stock of one noun and asks for one ending. Run it in this folder:

```sh
stet build
cat > tmp/hand.txt <<'EOF'
vowels A | a | ä
neutral e
neutral i
change t | d
ending inessive | ssA | weak | in the _
ending adessive | llA | weak | on the _
noun käsi | hand | stem käte
EOF
tmp/main --only adessive tmp/hand.txt
```

Type the wrong answer `kätella`, and press Enter. If your keyboard has no ä, type `a;` for it. The
screen then has these lines, and Esc quits.

```text
käsi (hand)  →  on the hand
> kätella

Not quite. It's kädellä
✓ stem
✓ ending
✗ consonants  You kept t, but a weak ending needs t → d.
✗ vowels      You used back vowels, but this word takes front ones.

noun          käsi         hand
stem          käte         endings go on this stem
consonants    käde         t weakens to d before -llA
ending        käde + llA   the adessive: on the …
vowels        kädellä      ä is a front vowel, so A is ä

Practicing  t → d ○○  front vowels ○○
```

Each ✓ or ✗ is for one part of your answer. The last line is your list of rules to practice.

## Using the drill
Run `tmp/main` by itself to drill your own stock. That starts as [the built-in one](src/stock.txt),
which has 80 nouns and ten singular endings. To use another, name its file, as in
`tmp/main words.txt`.

| Key | What it does |
|-|-|
| Enter | Checks your answer, and then moves on |
| `;` | Puts dots on the a or o before the cursor, or takes them off |
| `?` | Shows or hides the rules |
| ↑ ↓ | Scroll, on a small screen |
| Tab | Switches between the drill and the stock's editor |
| Esc | Goes back, or quits |

To drill just a few endings, name them in any order, as in `tmp/main --only inessive,elative`. The
screen then says `Only: inessive, elative`. If a name is empty or unknown, the program lists the
stock's endings and stops with exit code 2.

- The marking, the rules page, the editor and your saved stock still have every ending.
- What you miss is still followed up. If no chosen ending practices it as well as another would, the
  other is asked, and the screen says why. For example, no genitive has a vowel to match, so with
  `--only genitive`, wrong vowels are practiced on other endings.
- If an edit or a reload removes a chosen ending, the drill goes on with the other chosen ones, or
  with every ending if none is left. One that's put back counts again.

## Editing the stock
Press Tab to change, add or delete the stock's lines. Each edit is checked and saved at once, and the
selected noun is previewed with its endings. In a meaning or a comment, `;` is a plain semicolon.

If the stock's file doesn't exist, your first edit creates it from the built-in stock, and after
that any text editor will do as well. A file that you name has to be in a folder that exists. If you
name none, the file is `finnish-endings/stock.txt` under `$XDG_CONFIG_HOME`, or under `~/.config` if
that's empty or isn't set.

A line that starts with `#` is a comment. The other lines look like these:

    vowels A | a | ä
    neutral e
    neutral i
    change t | d
    ending inessive | ssA | weak | in the _
    ending illative | Vn | strong | into the _
    shape illative | hVn | one syllable
    noun lehti | leaf | stem lehte
    noun maantie | highway | front
    noun aika | time | weak aja
    noun kotimaa | homeland | illative kotimaahan

- An ending has a name, its letters, `weak` or `strong`, and a meaning with `_` for the noun. In its
  letters, `A` is the back or front vowel that matches the word, and `V` repeats its last vowel.
- Before a `weak` ending, the longest `change` that fits just before the stem's last vowel is made.
  A change to `-` drops the consonants.
- A noun has a word and a meaning. Give it a `stem` if endings don't go on the word itself.
- A noun with the field `front`, anywhere after its meaning, takes front vowels whatever its letters:
  *maantiellä*. A compound whose last part has only e and i needs it, since the letters can't show
  where that part begins. `V` still repeats the last vowel, and a listed word still overrides it.
- The last two nouns list exceptions: a stem for every weak ending, and a whole word for one ending.

A `shape` line gives an ending other letters, for the stems that meet one condition:

| Condition | The stem |
|-|-|
| `one syllable` | has all its vowels together |
| `long vowel` | ends in the same vowel twice |
| `two vowels` | ends in any two vowels |
| `ends ai ie` | ends in any of those groups of letters |

Shape lines may stand anywhere. The ending's first one that fits wins, and if none does, its own
letters are the shape. Every shape is as weak or strong as its ending, and a listed word overrides
them all. Conditions look at the noun's stem, before any consonant change or listed weak stem. They
can't see the parts of a compound, so *kotimaa* needs its illative listed, as it is above.

## What's proved
The compiler proves the statements below for any stock that has loaded, with or without `--only`.
They're about an answer once it's trimmed, in lower case and rid of characters that show nothing.
They stop at the values that are handed to the screen, and say nothing of a call that panics.

**The right word follows the stock.** A listed word is always the right word. Failing that, a weak
ending goes on the listed weak stem, if there is one. The rest follows the rules above, as
[src/rulebook.stet](src/rulebook.stet) states them, including those for shapes and for `front`.

**The marking is exact.** The question comes from the drill's stock. Your answer is marked right
exactly when it's the right word, and the last colored step spells that same word. If the word isn't
listed and its ending has shape lines, one step is about the shape that it takes. Two answers that
differ only in characters that show nothing are marked as the same answer.

**The blame is fair.** The slips that get a ✗ together reproduce your answer letter for letter, and
without any one of them the rest wouldn't. A right answer has no ✗. An answer is left unexplained,
with no ✓ or ✗, only if no combination of [the known slips](NOTES.md#blame) gives it.

- A wrong ending that's blamed is one of the stock's. Unless the right word is listed, it brings no ✗
  for consonants that the asked ending calls for, whether you built on the stem or on the word.
- The shape gets a ✓ or ✗ only if you used the asked ending, and a ✗ only for another of its shapes.
- An exception gets a ✓ only if your noun has one for the asked ending or the one that you typed.
- With a `front` noun, the vowels get no ✗ if you put front ones on the stem and the shape that you
  used. No ✗ advises back vowels for it, or has them as the rule that you missed.

**Each ✗ has the right rule and advice behind it.** The rule belongs to that part of the answer, and
applies to the stem and the ending that you typed. For a consonant change, it's the longest that
fits, and for a shape, the first that fits the noun's stem. The advice is true of the right word, and
if that word is listed, it's the only advice.

**The next question follows up what you missed.** It has a different noun, if the stock has one. It
exercises the first rule on your list to practice if any question with a different noun can, then the
second if one can do that too, and so on. The rules that you just missed are at the top of the list.
A question exercises a rule if breaking just that rule gives a wrong answer, and a shape if its word
takes that shape.

**The drill keeps to the endings that it's given,** if the stock has any of them. The first question
has such an ending, and so does any question when you have nothing to practice. Another ending is
only asked with a different noun, and only if no chosen question with a different noun exercises all
the rules on your list that it does. The drill and the editor both start with the whole stock.

**Saving is careful.** Only a save writes files, and it refuses a text that won't load. It also
refuses if it's told that the file holds anything but the text that was last read or saved, or the
new one. A save that succeeds puts the new text in use, and one that fails leaves the stock in use as
it was. A reload either keeps the stock's text, or replaces it with one that was read from disk.

## What's only tested
Everything else is only tested. `stet prove` checks the proofs, and `stet test --scripts` runs the
tests.

**No proof says that the rules give real Finnish.** Tests compare every built-in noun with its
inessive, illative and partitive written by hand, and three nouns with all ten forms. They also check
that every form of [the stock before shapes](test/older_stock.txt) is spelled as it was.

**Some things that the proofs rest on are tested on generated stocks,** mostly against
[a plain model](src/model.tests) of the rules. These include how a stock is read, which letters count
as back, front or neutral vowels, and what each slip does to a word.

**The finer points of the blame are tested in the same way.** The tests check which of two
explanations is blamed, which parts get a ✓, and whether the missed rule is back or front vowels.
They check that any of a noun's stems with any shape of any ending is explained, and that the right
stem with another ending is one slip. Where the right word is listed, they check that another ending
brings no ✗ for the right consonants. They also follow the advice in each ✗ sentence literally.

**Whole sittings are tested against the model too.** That covers the score, how earlier misses are
kept in order and cleared, the steps before the last, and that the marks and the word reach the
screen.

**All of the wording, colors, layout and keys are only tested,** and so is the stock's editor. At 24
columns or more, tests check that the right word and a difference can be read whole, and that the ✗
sentences, the steps and the rules page lose no text and split no word of up to 15 characters. Others
check that characters that show nothing don't change your score or practice, and that `;` and
Backspace pass over them.

**The `--only` option itself is only tested.** The tests check that a bad name is refused, that the
names you typed reach the drill and outlast a visit to the editor, and that a lesson and a saved edit
are the same with the option as without it.

**What happens on the disk is only tested,** since the proofs stop at the library call that replaces
the file. The tests check that the file's real contents are what a save compares, that the new text
reaches the file and the drill, that two runs can't both save over the same text, and that a save
survives a failing disk. They also cover what you're told when the file or its folder is missing.

## Limits
- The list to practice is cut off after one row, and the editor's preview after three.
- If you paste several lines into the editor, it shows only the last, though Enter saves them all.
- A save replaces the file, so if that has a hard link, its other name is left with the old stock. A
  change that another editor makes in the instant before the file is replaced can be lost.
- The program may only touch its config folder and a file that you name. So it refuses to start if
  the stock.txt in that folder is a link to somewhere else. To keep your stock elsewhere, either make
  the whole `finnish-endings` folder a link, or name the real file when you start.

## If you saved a stock before there were shapes
An older stock still works, and nothing is added to it. To get the shapes and the partitive, add
these lines:

    ending partitive | A | strong | some of the _
    shape partitive | tA | two vowels
    shape illative | hVn | one syllable
    shape illative | hVn | ends ai ie uo yö
    shape illative | seen | long vowel

Then take the listed illatives off *maa*, *puu*, *tie* and *yö*, or they'll still be called
exceptions, and change these seven nouns to read:

    noun saari | island | stem saare | partitive saarta
    noun hevonen | horse | stem hevose | partitive hevosta
    noun varsi | handle | stem varte | partitive vartta
    noun käsi | hand | stem käte | partitive kättä
    noun vesi | water | stem vete | partitive vettä
    noun huone | room | stem huonee | partitive huonetta
    noun vene | boat | stem venee | partitive venettä

The built-in stock also has two new nouns, `noun kesäyö | summer night` and `noun kotityö | chore`.
