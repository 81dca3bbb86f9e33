# Notes

## Rules that must always hold
1. Every byte of my message is in exactly one span, and the spans come in order.
2. No span begins or ends inside a character, not even between a letter and its accent.
3. A quote, bracket or digit that I type between a space and a word is in that word's span.
4. Adding or removing digits, punctuation, `º`, `ª` or the micro sign `µ`, anywhere, never changes
   the label of a letter or a share.
5. Text that is too short to tell, or like none of the samples, is counted and called unknown. That
   holds whatever other alphabets were sampled, and for styled letters unless a sample has them.
6. My message only leaves a language if another label beats it by about the penalty.
7. I get the same answer however the network cuts my message into pieces.
8. The shares agree with the spans and add up to the whole, and no language that I used is left out.
9. A conversation takes the same memory however long it goes on, and no bytes can crash it.
10. If I'm routed by the current label, the next span that's returned has that label.
11. Every counted letter of mine is read by someone on my team, reported as missed, or reported as
    unknown, and only one of these.
12. No language that I need is missed if anybody on the roster reads it, and no smaller team would
    do. The counselor who already has my conversation stays, even if a team without them is smaller.
13. Asking who should take my conversation changes nothing in it.

## Other rules
SPEC.md and README.md don't give these.

### Letters and words
- Emoji, symbols, invisible characters and invalid UTF-8 are skipped, as digits and punctuation are.
  So are signs that Unicode calls letters but gives no script, such as the apostrophe `ʼ`, and `ŉ`
  is read as `n`. Two invisible characters do count as letters: U+115F and U+1160, which stand for
  the missing part of a Korean syllable.
- The styled letters that Unicode files as symbols are its seven whole alphabets in parentheses,
  circles and squares. Lone signs with a letter in them, such as ®, 🄫 and 🆥, are skipped.
- Case doesn't matter. An accent is recognized whether or not it's a character of its own.
- Once a word has 32 bytes, it's cut at the next letter that doesn't follow an accent or join the
  letter before, and each piece counts as a word. So text with no spaces can still change language.
- An accent, a joiner or a skin tone never joins a tab or a line break, as it does a space.

### Labels and shares
- A message begins as unknown, and a language needs more than 8 bits of evidence to claim it.
- Labelings within 2 bits of each other are a tie. Text that fits two languages equally well is
  unknown, unless one is that of the word before. A tie that's settled later goes from unknown to
  its winner at no cost.
- A doubtful word between sure ones takes a neighbor's label, since a switch costs the penalty.
- A switch that's late is marked 15 words before the word that made it sure.
- An empty message has no spans. Any other with no letters is one unknown span, and has no shares.
- Of equal shares, the unknown one comes last. A share that rounds to 0 is still listed.

### Training
- A sample's alphabet is the one that has the most of its letters, by their bytes. Chinese
  characters and Japanese kana count as one alphabet. Each alphabet is learned by itself.
- A language with no letters is reported only if the samples have no other fault.
- A language's samples in a second alphabet are strays if another language has over ten times as
  much in it. They're learned, but have no say in what unknown text looks like.

### Routing
- If two languages tie for largest, the first in the model's order is the one that's always needed.
- Of two teams of one size, the one that misses fewer letters is taken, overlooked ones included. If
  they still tie, it's the one with the earliest counselor on the roster whom the other lacks.
- Members who read equally many letters are listed in roster order.
- A roster may be empty, and a counselor may list no language, or one twice.
- Of several faults in a roster, a repeated name is reported first, then a language that the model
  lacks, and then a present counselor who isn't on it. Of two alike, it's the earlier.
