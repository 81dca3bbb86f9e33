# Notes

## Open questions
- **May a switch fall on punctuation that has no space beside it?** We assume not. "Digits and
  punctuation alone never cause a switch" is read in its strongest sense: they are skipped as if
  they weren't there. So `thanks,ngiyabonga` and `ngi-busy` are each one word with one label. That
  can hide a language: one isiXhosa word after six of English was found 78% of the time after a
  space, and 37% after a bare comma. Ending a word at a comma would help, but would give up rule 3.
- **What is a share a share of?** We count letters and not bytes, so that a phone number or a row of
  emoji adds to no language. A message with no letters has no shares.
- **Is text that fits two languages equally well "without enough evidence"?** We assume so. It's
  unknown, unless one of them is the language of the word before.
- **How often may a language that has no sample be taken for one that has?** The spec gives no
  number. With real samples of English, Afrikaans, isiXhosa and Sepedi, 46% of French, 43% of
  Italian and 13% of Portuguese were called English. Favoring unknown more would lower that, and
  would call more short messages unknown. There's no room to sample a twelfth language.
- **Should training set aside stray foreign words in a sample?** It trusts the samples. Four Russian
  words in 12 KB of English got 91% of Russian text called English.
- **Should styled letters be read as plain ones?** They aren't, so a message typed in `𝐛𝐨𝐥𝐝` or
  `ｗｉｄｅ` letters is unknown.

## Rules that must always hold
1. Every byte of my message is in exactly one span, and the spans come in order.
2. No span begins or ends inside a character, not even between a letter and its accent.
3. Adding or removing digits and punctuation, anywhere, never changes the label of a letter.
4. Text that is too short to tell, or like none of the samples, is called unknown.
5. I get the same answer however the network cuts my message into pieces.
6. The shares agree with the spans and add up to the whole, and no language that I used is left out.
7. A conversation takes the same memory however long it goes on, and no bytes can crash it.
8. If I'm routed by the current label, the next span that's returned has that label.
9. My message only leaves a language if another label beats it by about the penalty.

## Other rules
- Only whitespace ends a word. Emoji, symbols, invisible characters and invalid UTF-8 are skipped,
  as digits and punctuation are. So are signs that Unicode calls letters but gives no script, such
  as the apostrophe `ʼ`, and `ŉ` is read as `n`. Two invisible characters do count as letters:
  U+115F and U+1160, which stand for the missing part of a Korean syllable.
- A span begins at a word's first letter, so the spaces, digits and punctuation between two
  languages go with the earlier one. Those at the start of a message go with its first word.
- Once a word has 32 bytes, it's cut at the next letter that doesn't follow an accent or join the
  letter before, and each piece counts as a word. So text with no spaces can still change language.
  Past 128 bytes, a word that can't be cut isn't scored.
- Case doesn't matter. An accent is recognized whether or not it's a character of its own.
- A message begins as unknown, and a language needs more than 8 bits of evidence to claim it.
  Labelings within 2 bits of each other are a tie.
- A doubtful word between sure ones takes a neighbor's label, since a switch costs the penalty.
- If the evidence for a switch takes more than 15 words to gather, the switch is marked late, 15
  words before it was sure. A tie that's settled later goes from unknown to its winner at no cost.
- Each message is labeled by itself. Earlier messages only count in the conversation's shares.
- An empty message has no spans. Any other with no letters is one unknown span.
- Neighboring spans always have different labels.
- Shares come largest first, and equal ones in the model's order with unknown last. Percentages are
  rounded by largest remainder, and a share that rounds to 0 is still listed.
- A conversation can count 2^56 bytes in all, which is over twenty years at full speed. It panics if
  it's given more.
- Samples that name the same language are learned together. Training is refused if there are no
  samples, more than eleven languages, a language with no letters, or one named "unknown".
