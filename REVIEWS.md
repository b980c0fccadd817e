# Reviews

## 2027-01-07, of 9ce6fdf
**I found no bug.**

### What I tried
- **Marking.** 44,420 answers, made by putting each shape of each ending, with back and front vowels,
  on each stem of the 80 built-in nouns and 13 harder ones (*hammas*, *vaaka*, *rakkaus*). Each wrong
  one was explained, and a real form of the noun was always just a wrong ending. I read a ✗ sentence
  of each kind that came up, and every noun's genitive, illative, essive and partitive.
- **`--only`.** The ticket's cases 1, 2 and 6 on a terminal, bad and empty names, the option twice,
  and edits with the file named before it, after it or not at all.
- **Files.** A byte-order mark, CRLF, no last newline, links, a dangling link, a pipe, a missing
  folder, odd names and config folders, two runs on one file, and a file cut short or deleted in use.
- **The screen.** Pasted lines, control and combining characters, a 300-letter answer, 24 columns,
  and 24,000 random keys with resizes down to 1×1. Nothing panicked, and the stock still loaded.
- **Size.** With 20,000 nouns and a run of wrong answers, the next question took 0.2 to 0.9 s.

### For the owner to decide
README.md or NOTES.md names each of these but the last, so I don't count them as bugs.
1. **`--only` can ask an ending that the course hasn't taught.** This is the open question in
   NOTES.md, and one ordinary beginner's answer is enough. With `--only partitive`, answer *vesia* for
   "some of the water". The next question was *jälki*, "off the footprint". While those misses stay
   on the list, every second question is *jälki* with an ending that wasn't chosen. The screen says
   why, but the ticket says that questions are picked from the chosen endings.
2. **The preview can leave endings out.** At 40 columns, *kahvipöytä* shows six of its ten forms and
   then "…". The rest can't be scrolled to, though README.md says it's shown with every ending.
3. **A stock.txt in the config folder that's a link is refused even when it's named.** README.md says
   to name the file, but only the link's target works. The message tells the learner to edit
   package.stet, and gives neither of README.md's remedies.
4. **Pasting several lines into the editor shows only the last.** If the paste ends in a newline, the
   input looks empty, and Enter saves all of it. Nothing is lost, and it's checked like any edit.

## 2027-01-07, of c984580
**I found one small bug.** I looked where the review above didn't.

### The bug: an invisible character gives a difference that shows nothing
- **Input.** With `--only inessive`, for *talo*, "in the house", paste `talossa` followed by U+200E, a
  left-to-right mark, and press Enter. Text that's copied from a web page can carry one. U+200B, a
  zero-width space, does the same. It takes a paste, so few learners will meet it.
- **The right answer.** Either the answer is right, or the screen shows what's wrong with it. SPEC.md
  says that the program "shows the difference", and rule 10 in NOTES.md that I can see all of it.
- **What the program did.** It counted a wrong answer, and showed the same word twice with nothing
  highlighted. With U+2060 inside the word, both rows have the same unmarked gap.

      Not quite. No rule explains that, so here's the difference.
      You typed  talossa
      It's       talossa

### What I tried
- **Long sittings.** 2,100 questions on a terminal, with and without `--only`, by a learner who
  sometimes makes one slip, of any kind but a shape. The next question, the right word, the number of
  ✗ lines, the score and the list to practice all agreed with a model that I wrote from the documents.
- **An older stock.** I typed README.md's 18 upgrade edits into the editor, and got the built-in lines.
- **The editor.** Clicks and the wheel while changing or deleting a line, Shift-Tab, saving twice,
  emptying a line, tabs between fields, and keys that arrive together.
- **The terminal.** Ctrl-Z and back in the middle of an answer, SIGHUP, SIGINT, SIGQUIT, closing the
  terminal, Latin-1 keys, escape codes in a stock, and screens of 7 to 14 rows. A 300,000-letter paste
  was marked in 1.3 s.
- **Saving.** A write that fails partway, a 255-letter name, a name that isn't UTF-8, the file's mode,
  its folder swapped in use, and the config folder deleted in use. Nothing was lost.

### For the owner to decide
1. **A compound whose last part has only e and i is taught wrongly.** Add
   `noun sanomalehti | newspaper | stem sanomalehte`. The real Finnish, *sanomalehdessä*, gets "Not
   quite. It's sanomalehdessa" and a ✗ for the vowels, and six of the ten forms are wrong. With
   `noun maantie | highway`, it's *maantiella*. This follows the harmony rule in NOTES.md, and no
   built-in noun is affected. But these are everyday words, README.md warns of compounds only for
   shapes, and the only remedy is to list each wrong form as an exception.
2. **The list to practice is cut off.** It has one row, so at 80 columns, three wrong answers for "on
   the hand" (*käsilla*, *kätella*, *käteä*) leave it ending in "stems …". The rest can't be scrolled
   to. Neither README.md nor NOTES.md says so.
3. **`;` puts dots in a comment.** Typing `# to do; add more` in the editor gives `# to dö add more`.
   README.md exempts only meanings, though comments are English too.
4. **A save splits a hard link.** The named file gets the edit, and its other name keeps the old
   stock, with no notice.
