# Notes

## Open questions about the spec
- **May two rules be blamed for one answer?** The spec blames "a particular rule", but also checks
  the ending, vowels and consonants separately. So *pöytässa* is blamed on both the consonant change
  and the vowels: together they reproduce it letter for letter, and neither does alone. On the
  stricter reading it would only get the difference.
- **What if two different mistakes spell the same answer?** The one with fewer slips is blamed. On
  a tie, an overlooked exception comes first, and then the stem, ending, consonants and vowels.

## Rules that always hold
1. My answer is marked right exactly when it's the word that the stock builds.
2. A listed exception always overrides the general rules.
3. I'm blamed for a rule only if skipping or misapplying it reproduces my answer letter for letter.
   Otherwise I'm just shown the difference.
4. I'm never blamed for a rule that made no difference to my answer.
5. After I miss a rule, I get a different noun that exercises it, if the stock has one.
6. The word that's built on the screen is the word that my answer was marked against.
7. Editing never leaves me with a stock that won't load, or overwrites a change made elsewhere.
