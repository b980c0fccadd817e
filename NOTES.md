# Notes

## Open questions
- Should `front` change the vowel that `V` repeats? For now it only decides between the vowels of a
  pair, such as `A`. So with `noun talo | house | front`, "into the house" is still *taloon*, and
  *taloön* gets a ✗. The compounds that need the field end in e or i, so none of them is affected.

## Rules that always hold
1. My answer is marked right exactly when it's the word that the stock builds.
2. A listed exception always overrides the general rules.
3. I'm blamed for a rule only if skipping or misapplying it reproduces my answer letter for letter.
   Otherwise I'm just shown the difference.
4. I'm never blamed for a rule that made no difference to my answer.
5. After I miss a rule, I get a different noun that exercises it, if the stock has one. If I've
   missed several and no question covers them all, the latest goes first.
6. The word that's built on the screen is the word that my answer was marked against.
7. Editing never leaves me with a stock that won't load, or overwrites a change made elsewhere,
   unless another editor saves it in the instant between this program's last look at the file and
   its replacing it. Runs of this program take turns, so they have no such gap.
8. The advice on a ✗ line leads to the right word, so an exception overrides the rules there too.
9. When I use another ending, I'm never blamed for, or set to practice, consonants that are right for
   what I was asked.
10. When no rule explains my answer, I can see every letter of the difference.
11. A listed word overrides every shape. Any other word has the first shape that fits its stem, and
    that's the one the screen explains.
12. I'm blamed for a shape only if another shape of the asked ending, with my other slips, reproduces
    my answer letter for letter.
13. After I miss a shape, I get a different noun that takes it, if the stock has one. Among several
    misses, it takes its turn by rule 5, even among those of the same answer.
14. My answer to a question gets the same marks and advice with `--only` as without it.
15. `--only` never changes what's saved in my stock.
16. Following up a missed rule, by rule 5, outranks `--only`, and nothing else does. So while the
    stock has an ending that I chose, I'm only asked another if that question exercises a rule that
    I'm practicing, and no chosen one does as well.
17. A noun that's listed as `front` takes front vowels in every form that isn't itself listed, and
    I'm never blamed for giving it them.
18. A character that shows nothing never changes my marks, my score or what I practice.

## Other rules
- The known slips are: overlooking a listed word, a listed weak stem or both; building on the word
  in place of its stem; leaving the ending off, or using another of the stock's, in any of its
  shapes, on the consonants that either ending calls for; using another shape of the asked ending;
  skipping a consonant change, making a shorter one that also fits, or using the weak stem or any
  change that fits before a strong ending; and swapping back and front vowels.
- Missing dots (*poydassa*), and one wrong vowel of an ending's two, get just the difference.
- Several rules may be blamed together, as the consonants and the vowels are for *pöytässa* when
  "in the table" was asked.
- If two mistakes spell the same answer, the one with fewer slips is blamed. So *huoneen* for "into
  the room" is a wrong ending. On a tie, an overlooked exception comes first, and then the stem,
  ending, shape, consonants and vowels. Of two other endings, one in its right shape comes first.
- The stem decides the right shape even if the answer was built on the word. The vowels are judged
  against the shape that was typed.
- The shape's check is listed only if the asked ending was used, and has shape lines. Its ✗ gives the
  shape that was used, the one that's needed and why, or else the listed word.
- A sentence that names an ending's letters names the shape that was typed, or the one that's needed.
  Another ending's listed word has no shape, so if that ending has shape lines, it's called by name.
- A listed weak stem is an exception only before a weak ending. Weakening that's wrong before a
  strong one is blamed on the consonants alone.
- With another ending, the vowels are judged against the one that was typed. The consonants get a ✗
  only if they're wrong both for that ending and for the asked one, and the same goes for a listed
  weak stem. With no ending, they're judged against the asked one.
- If the right word is listed, it calls for the strong or the weak stem, whichever it starts with.
  If that's both or neither, its ending decides.
- A listed word overrides a wrong ending too, so *käteä* for "in the hand" gets a ✗ for overlooking
  *kättä* as well as for the ending.
- If the right word doesn't use the rule that was broken, the ✗ line says what it needs instead. The
  broken rule is still the one that's practiced.
- A check that the answer gave nothing to judge isn't listed.
- Unless the noun is listed as `front`, the stem's last back or front vowel decides the harmony. With
  only neutral vowels, it's front.
- `front` isn't an exception, so it gets no ✓ or ✗ as one, and back vowels are blamed on the vowels.
  The step for the vowels mentions it even if the ending has no pair of vowels to choose from.
- An ending may be named front. Its listed word is a field of two words, so a noun can have both.
- A difference that's too wide carries on in further rows, with the two words lined up. The right
  word can be read whole after any verdict, with scrolling if need be, at 24 columns or more.
- At 24 columns or more, the ✗ sentences, the steps and the rules page never split a word of up to 15
  characters, even at a hyphen, and lose no text. Their parts are stacked if side by side would leave
  too little room, which the built-in stock never does at 80 columns.
- Each question has one right answer, so the built-in stock avoids nouns with two accepted forms.
- Capitals and spaces around an answer are ignored, but a space inside it is a difference.
- Unicode's default-ignorable characters, such as the soft hyphen, are ignored anywhere in an answer.
  They're dropped as they're typed or pasted, so `;` and Backspace act on the letter that I can see.
- A blank answer, which has only spaces and those characters, isn't counted.
- A question exercises a rule if breaking just that rule would give a wrong answer. Strong endings
  are only practiced on nouns whose weak stem would be wrong there, so not on *posti* or *auto*.
- A missed shape is the line that should have won, or the ending's own letters, so two lines with the
  same letters are two rules. Any question that takes it exercises it, and a listed word takes none.
- A shape line that can never win, such as one that's repeated, is allowed.
- A missed rule is cleared by two right answers that exercise it, and another miss restarts the
  count. An unexplained answer counts as wrong, and doesn't change what's practiced.
- Among the questions that suit, the nouns that have been asked least come first.
- A stock of one noun keeps to the chosen endings, since rule 5 has no different noun to offer. A
  missed rule that they don't exercise stays on the list to practice.
- The names after `--only` have to be spelled as in the stock, with no capitals or spaces, though ä
  may be encoded either way. If the option is given twice, both lists count.
- The `Only:` line scrolls with the lesson, and wraps. Under it, a question whose ending wasn't
  chosen says why it's asked.
- The score, the rules to practice and the chosen endings last for one run. Only the stock is saved.
- Changing the stock's nouns or rules replaces the current question, and drops any rule to practice
  that the stock no longer exercises.
- A stock file that won't load stops the program at the start, with exit code 1 and the number of any
  line that's at fault. It's never replaced by the built-in stock.
- If a named file doesn't exist at the start, both screens say so until a save succeeds or a reload
  finds the file, even one that won't load. With no file named, there's no notice.
- No folder is made for a named file. If its folder is missing, a save names it and keeps what I
  typed, and both the notice and a reload only promise the file "if its folder exists". A file that's
  a link into a missing folder is refused with "access is denied".
- An edit saves the whole file with LF line endings and no byte-order mark.
- If the file was changed elsewhere, an edit is refused until it's reloaded with r. If it was
  deleted, r keeps the stock that's in use, and the next edit writes it again.
