# Notes

## Rules that always hold
1. My answer is marked right exactly when it's the word that the stock builds, and that's the word
   that's built on the screen.
2. A listed exception always overrides the general rules, and a listed word overrides every shape.
   Any other word has the first shape that fits its stem, and that's the one the screen explains.
3. I'm blamed for a rule only if skipping or misapplying it, with my other slips, reproduces my
   answer letter for letter, and never for one that made no difference. For a shape, that takes
   another shape of the asked ending. When no rule explains my answer, I'm just shown the difference,
   and I can see every letter of it.
4. When I use another ending, I'm never blamed for, or set to practice, consonants that are right for
   what I was asked.
5. The advice on a ✗ line leads to the right word, so an exception overrides the rules there too.
6. After I miss a rule, I get a different noun that exercises it, if the stock has one. A shape is a
   rule like any other. If I've missed several and no question covers them all, the latest goes
   first, and those of one answer go in the order of their checks.
7. `--only` decides what I'm asked, and never my marks, my advice or what's saved in my stock. Rule 6
   outranks it, and nothing else does. So while the stock has an ending that I chose, I'm only asked
   another if that question exercises a rule that I'm practicing, and no chosen one does as well.
8. A noun that's listed as `front` takes front vowels in every form that isn't itself listed, and
   I'm never blamed for giving it them. `front` doesn't change the vowel that `V` repeats.
9. A character that shows nothing never changes my marks, my score or what I practice.
10. Editing never leaves me with a stock that won't load, or overwrites a change made elsewhere,
    unless another editor saves it in the instant between this program's last look at the file and
    its replacing it. Runs of this program take turns, so they have no such gap.

## Other rules

### Words and answers
- Unless the noun is listed as `front`, the stem's last back or front vowel decides the harmony. With
  only neutral vowels, it's front.
- Each question has one right answer, so the built-in stock avoids nouns with two accepted forms.
- Capitals and spaces around an answer are ignored, but a space inside it is a difference.
- The characters that show nothing are Unicode's default-ignorable ones, such as the soft hyphen.
  They're dropped as they're typed or pasted, so `;` and Backspace act on the letter that I can see.
- A blank answer, which has only spaces and those characters, isn't counted.

### Blame
- The known slips are: overlooking a listed word, a listed weak stem or both; building on the word
  in place of its stem; leaving the ending off, or using another of the stock's, in any of its
  shapes, on the consonants that either ending calls for; using another shape of the asked ending;
  skipping a consonant change, making a shorter one that also fits, or using the weak stem or any
  change that fits before a strong ending; and swapping back and front vowels. So missing dots
  (*poydassa*), and one wrong vowel of an ending's two, get just the difference.
- If two mistakes spell the same answer, the one with fewer slips is blamed. So *huoneen* for "into
  the room" is a wrong ending. A tie goes by the order of the checks: exception, stem, ending, shape,
  consonants, vowels. Of two other endings, one in its right shape comes first.
- The stem decides the right shape even if the answer was built on the word. The vowels are judged
  against the ending and the shape that were typed.
- With another ending, the consonants get a ✗ only if they're wrong both for that ending and for the
  asked one, and the same goes for a listed weak stem. With no ending, they're judged against the
  asked one.
- If the right word is listed, it calls for the strong or the weak stem, whichever it starts with.
  If that's both or neither, its ending decides.
- A listed weak stem is an exception only before a weak ending. Weakening that's wrong before a
  strong one is blamed on the consonants alone.
- A listed word overrides a wrong ending too, so *käteä* for "in the hand" gets a ✗ for overlooking
  *kättä* as well as for the ending.
- `front` isn't an exception, so it gets no ✓ or ✗ as one, and back vowels are blamed on the vowels.

### What's shown
- A check that the answer gave nothing to judge isn't listed. So the shape's is listed only if the
  asked ending was used, and has shape lines.
- A ✗ for the shape gives the one that was used, the one that's needed and why, or else the listed
  word.
- A sentence that names an ending's letters names the shape that was typed, or the one that's needed.
  Another ending's listed word has no shape, so if that ending has shape lines, it's called by name.
- If the right word doesn't use the rule that was broken, the ✗ line says what it needs instead. The
  broken rule is still the one that's practiced.
- The step for the vowels mentions `front` even if the ending has no pair of vowels to choose from.
- A difference that's too wide carries on in further rows, with the two words lined up.
- The parts of a ✗ line, a step or a line of the rules page are stacked if side by side would leave
  too little room. At 24 columns or more, they lose no text and never split a word of up to 15
  characters, even at a hyphen, and the right word can be read whole, with scrolling if need be.
- The `Only:` line scrolls with the lesson, and wraps.

### Practice
- A missed rule is cleared by two right answers that exercise it, and another miss restarts the
  count. An unexplained answer counts as wrong, and doesn't change what's practiced.
- Strong endings are only practiced on nouns whose weak stem would be wrong there, so not on *posti*
  or *auto*.
- A missed shape is the line that should have won, or the ending's own letters, so two lines with the
  same letters are two rules. A listed word takes no shape, so it exercises none.
- Among the questions that suit, the nouns that have been asked least come first.
- A stock of one noun keeps to the chosen endings, since rule 6 has no different noun to offer. A
  missed rule that they don't exercise stays on the list to practice.
- The names after `--only` have to be spelled as in the stock, with no capitals or spaces, though ä
  may be encoded either way. If the option is given twice, both lists count.
- The score, the rules to practice and the chosen endings last for one run. Only the stock is saved.
- Changing the stock's nouns or rules replaces the current question, and drops any rule to practice
  that the stock no longer exercises.

### The stock and its file
- A shape line that can never win, such as one that's repeated, is allowed.
- An ending may be named front. Its listed word is a field of two words, so a noun can have both.
- A stock file that can't be read or won't load stops the program at the start, with exit code 1 and
  the number of any line that's at fault. With no file named and no config folder, the code is 2.
- If a named file doesn't exist at the start, both screens say so until a save succeeds or a reload
  finds the file, even one that won't load.
- No folder is made for a named file. If its folder is missing, a save names it and keeps what I
  typed, and both the notice and a reload only promise the file "if its folder exists". A file that's
  a link into a missing folder is refused with "access is denied".
- An edit saves the whole file with LF line endings and no byte-order mark.
- If the file was changed elsewhere, an edit is refused until it's reloaded with r. If it was
  deleted, r keeps the stock that's in use, and the next edit writes it again.
