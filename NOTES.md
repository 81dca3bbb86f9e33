# Notes

## Open questions
- **May a switch fall on punctuation that has no space beside it?** We assume not. "Digits and
  punctuation alone never cause a switch" is read in its strongest sense: they are skipped as if
  they weren't there. So `thanks,ngiyabonga` and `ngi-busy` are each one word with one label.
- **What is a share a share of?** We count letters and not bytes, so that a phone number or a row of
  emoji adds to no language. A message with no letters has no shares.
- **Is text that fits two languages equally well "without enough evidence"?** We assume so. It's
  unknown, unless one of them is the language of the word before.

## Rules that must always hold
1. Every byte of my message is in exactly one span, and the spans come in order.
2. No span begins or ends inside a character, not even between a letter and its accent.
3. Adding or removing digits and punctuation, anywhere, never changes the label of a letter.
4. Text that is too short to tell, or like none of the samples, is called unknown.
5. I get the same answer however the network cuts my message into pieces.
6. The shares agree with the spans and add up to the whole, and no language that I used is left out.
7. A conversation takes the same memory however long it goes on, and no bytes can crash it.
