# spotter
This package marks where a message changes language, as the message's bytes arrive. It was made for
a South African helpline, where people may move between languages in one message, and the portal
wants a counselor who can read it all.

You train it on sample texts in up to eleven languages. It then divides each message into *spans*,
and labels each span with one of those languages, or as unknown. It also gives each language's
*share* of the letters, and finds the smallest team of counselors who can read the conversation. A
conversation takes the same memory however long it goes on.

## Labeling a message
Add this package to your Stet project with `stet add PATH local/spotter`, where PATH is this folder.
Then save this program as src/main.stet, and run it with `stet run src/main.stet`.

```stet
import local/spotter { Conversation, Counselor, Model, Sample }

fn main() {
  // Real samples should be far longer than these.
  model = Model.train([
    Sample { language: "English", text: "please help me, I need to talk to someone. Thank you" },
    Sample { language: "isiZulu", text: "ngicela ungisize, ngidinga ukukhuluma nomuntu. Ngiyabonga" },
  ])

  var conversation = Conversation.new(model)
  var spans = conversation.push("I need to talk, ngice")  // A chunk can end anywhere.
  spans += conversation.push("la ungisize")
  report = conversation.finish()

  for span in spans + report.spans {
    Console.print("{span.start}..{span.end} {model.name(span.label)}")
  }

  for share in report.shares { Console.print("{model.name(share.label)} {share.percent}%") }

  routing = conversation.route([
    Counselor { name: "Anna", languages: ["English"] },
    Counselor { name: "Sipho", languages: ["isiZulu", "English"] },
  ])

  for member in routing.team { Console.print("Call {member.name}") }
  for each in routing.missed { Console.print("Nobody on the team reads {each.language}") }
  if routing.is_doubtful { Console.print("Ask which language they prefer") }
}
```

It prints the two spans, the two shares and the counselor to call.

```text
0..16 English
16..32 isiZulu
isiZulu 58%
English 42%
Call Sipho
```

Offsets are in bytes, and shares are of letters. For a longer example, run
`stet run demo/main.stet` in this folder.

## The calls
| Call | What it does |
|-|-|
| `Model.train(samples)` | Builds the score tables, which all conversations then share. |
| `model.languages` | Lists the languages, in the order that the samples first name them. |
| `model.label(text)` | Returns all the spans and shares of one whole message. |
| `model.name(label)` | Returns a label's language, or "unknown". |
| `Conversation.new(model, switch_penalty)` | Begins one person's conversation. The penalty is optional. |
| `conversation.push(chunk)` | Takes more bytes, and returns the spans that have ended. They are never revised. |
| `conversation.current_label()` | Returns the label of the span that's still open, once that's decided. |
| `conversation.finish()` | Ends the message, and returns its remaining spans and its shares. |
| `conversation.shares()` | Returns the shares of all the finished messages together. |
| `conversation.route(roster, overlook, present)` | Says who should take the conversation. See Routing, below. |

The switch penalty is how much evidence it takes to change language. It can be from 10 to 1,000
bits, and is 14 by default. Raise it for fewer switches, which also come later.

## Choosing samples
No real language comes with the package, but made_up.stet invents some for your tests.
- **Give enough text.** Each language needs at least a few thousand letters of the kind of text that
  you expect. Samples that name the same language are learned together.
- **Give each language about as much.** One with a much smaller sample loses text to its relatives.
- **Keep each sample to one alphabet.** Take out any quotation in another, since a few words of it
  can claim that whole alphabet for the sample's language. If a language is written in two
  alphabets, give it a sample for each.
- **Different samples may be in different alphabets.** Text in each is labeled about as it would be
  without the samples in the others.

Training fails with a `TrainingError` if there are no samples, if they name more than eleven
languages, if a language has no letters, or if one is named "unknown".

## Where a span begins
A message's first span begins at 0. Each later one, whatever its label, begins just after the last
whitespace before its first word. So it has whatever is typed against the front of that word:
quotes, brackets, apostrophes, digits, emoji, even bytes that aren't valid text. In
`help me, - (ndicela uncedo)`, the second span is `(ndicela uncedo)`. The earlier span keeps the
whitespace, what's typed against its own last word, and anything with no letters that stands alone.
Quotes and brackets aren't matched in pairs. There are two exceptions:
- If the label changes inside a long run with no whitespace, the span begins at its first letter.
- An accent, a joiner or a skin tone that's typed straight after a space makes one character with
  it. A span never splits a character, so it begins after that.

## Routing
Call `route` at any moment, with the counselors who are free, in your order of preference. It counts
the letters of the finished messages, and of each word in the open one whose label is final, which
is all but the last 15. Two arguments are optional:
- `overlook` is a number of letters, 0 or more, and 0 by default. A language is *needed* if it has
  more than that, so a stray word needn't call in a second person. The largest is always needed.
- `present` names the counselor who already has the conversation. They stay, whatever they read.

| In the answer | What it is |
|-|-|
| `team` | The fewest counselors who read every needed language that anybody on the roster reads. It may be empty. The present counselor comes first, and the rest by how many letters they read. |
| `needed` | The needed languages with their letters, in the order of shares. |
| `missed` | The same for each language that has letters and that no member reads, needed or not. |
| `unknown_letters` | How many counted letters are unknown. They're never needed or missed. |
| `is_doubtful` | At least half of the counted letters are unknown, or none are counted. There's still a team, but ask the person which language they prefer. |

It fails with a `RoutingError` that names the fault: `:repeated_name` for two counselors with one
name, `:no_such_language` for one that the model lacks, or `:not_on_roster` for the present
counselor. Names match exactly, and "unknown" is no language. NOTES.md says how ties are broken.

## Limits
- **Short text.** One or two words alone are often unknown.
- **Languages with no sample.** These are usually unknown, but one that's close to a sampled
  language is taken for it, as Dutch is for Afrikaans, and French and Italian often are for English.
- **Words with no space between them.** Only whitespace ends a word. Punctuation, emoji and other
  symbols don't, so `thanks,ngiyabonga` and `thanks😭ngiyabonga` are each one word with one label,
  and a language can hide behind any of them that has no space. One isiXhosa word after an English
  sentence was found 82% of the time after a space, and 45% after `😭` with no space.
- **High penalties.** These make switches late as well as fewer, since a word's label is final after
  15 more words, and the evidence for a switch can take longer than that to gather. With Afrikaans
  at words 300 to 500 of an English message, the span was right at a penalty of 100, but ran from
  321 to 530 at 500, and from 371 to 581 at 1,000.
- **Styled letters.** Those such as `𝐛𝐨𝐥𝐝`, `ｗｉｄｅ`, `ⓡⓘⓝⓖⓔⓓ`, `🅂🅀🅄🄰🅁🄴` or `⒫⒜⒭⒠⒩` count as letters
  but aren't read as plain ones, so they're unknown unless a sample has them. The five that are also
  emoji (Ⓜ 🅰 🅱 🅾 🅿) don't count.
- **Letters that are typed as signs.** `º`, `ª` and the micro sign `µ` are skipped as `°` is, in
  samples too. The Greek letter mu counts, and so do `ℓ`, `Ω` and `ᵒ`, so `5ℓ`, `10Ω` and `39ᵒ` can
  each make an unknown span. So can a real letter in a drawn face, such as `¯\_(ツ)_/¯`.
- **Size.** Only a word's first 128 bytes are scored. A conversation panics if it's given more than
  2^56 bytes in all, which would take over twenty years at full speed.

## How it works
Each run of three bytes in a word has a row of one-byte costs: one for each language, and one for
unknown text. One vector addition scores them all. After each word, a Viterbi search extends the
best labeling for each label, with a penalty for switching. A word's label is final 15 words later.
When that begins a span, the labelings that disagree are dropped, since they never paid for a switch
out of it.

Unknown text is scored as a blur of the languages that share an alphabet. Training works out which
alphabet each run fits best, so labeling does no more work for several than for one. The code that
builds the tables is in src/training, and the rest of src labels and routes.

On one core of a 2 GHz Xeon, bench/main.stet labels 70 to 100 MB a second, and trains on 840 KB in
under 0.2 s.

Routing works out the best team for every set of the conversation's languages, each from those for
smaller sets. With all eleven and a roster of 10,000, that takes under 15 ms.

## What's proved, and what's tested
`stet prove` checks the proofs, and `stet test --scripts` runs the tests.

### Proved of labeling
These hold for any model and any bytes, however they're cut into chunks.
- A message's spans cover it in order, with no gap or overlap, and none is empty. Neighbors have
  different labels, and each label is unknown or one of the model's languages.
- No span splits a UTF-8 character, and a switch has letters on both sides.
- Each span after the first begins just after the last whitespace before its first word, with the
  two exceptions under "Where a span begins", above.
- ASCII quotes, brackets and digits that are typed between whitespace and a word are in that word's
  span.
- For a given model and penalty, the labels depend only on the message's letters, accents and
  spaces. Adding or removing an ASCII digit or punctuation mark, `º`, `ª` or `µ` between two
  characters changes no letter's label.
- The spans don't depend on the chunks, or on earlier messages.
- Each span's `letters` is the number of letters in it.
- The shares, of a message or a conversation, give the exact number of letters under each label that
  has any, largest first. The percentages add up to 100, and each is less than a point from exact.
- Once `current_label` gives a label, that stays until the next span is returned, which has it.
- Scores are added up exactly, and never overflow. Only a word's first 128 bytes are scored.
- `push`, `finish`, `shares`, `route` and `label` always return. The one exception is checked on
  each call: a conversation panics if it's given more than 2^56 bytes in all.

### Proved of routing
These hold for any conversation and any roster.
- The letters that count are those of the finished messages, and those of the open message that
  already have their label. Words that are still waiting for one don't count.
- Each counted letter is read by a member of the team, reported as missed, or reported as unknown,
  and only one of these.
- A language is needed if it's the largest, or has more letters than `overlook`. The needed and the
  missed languages come largest first.
- An answer is doubtful just when at least half of the counted letters are unknown, or none count.
- The team is from the roster, and reads every needed language that anybody on it reads. A present
  counselor is its first member. No smaller team would do all that, and no such team of its size
  misses fewer letters.
- A roster is refused just when it has one of the three faults.
- Asking changes nothing, since the compiler only lets `route` read the conversation.

### Where the proofs stop
The claims are in spotter.stet, with routing's terms in src/routing.stet, and proved.stet draws laws
about whole messages from them. They trust Stet's own libraries. A program that imports the package
proves some of them again, which adds a minute or two to its first `stet prove`.

The proofs don't say that a label is the right one: a search that called everything unknown, ignored
the penalty or swapped two languages would satisfy them. Routing goes by the labels, so it isn't
proved that the team can read what the person really wrote.

The proofs also trust src/characters.stet to say which characters are letters, accents and spaces,
which letter `ŉ` and its like stand for, what joins a space, and where a long word may be cut. Tests
check how it sorts every character in Unicode.

### Only tested
Most of these are tried on generated messages in made-up languages.
- No span splits what a reader sees as one character, such as a joined emoji, a Korean syllable
  typed in parts or a space with an accent on it.
- Digits and punctuation beyond ASCII, such as `“` and `«`, change no label, and go with the word
  that they open. In a sample, `º`, `ª` and `µ` teach nothing.
- Text that's too short, foreign, or a tie between languages is unknown, and other text nearly
  always gets its own language.
- Samples in other alphabets hardly change how often a language is found, or an unsampled one is
  unknown. That's tried in eight alphabets.
- A word in styled letters is counted, and is unknown. That's tried with each such letter.
- A language is only left when another label beats it by the penalty, less the 2 bits of a tie.
- The labels agree with those of a slow, plain labeler, and the search with brute force.
- The score tables agree with a plain count of the samples, and with costs worked out by hand for
  one, two and eleven languages. With several alphabets, no run is better evidence for a language
  than a plain count of its own alphabet's samples says.
- `current_label` has an answer as soon as the delay has passed.
- Equal shares come in the model's order, and the largest remainders are the ones rounded up.
- Routing counts all but the last 15 words of the open message, under the labels that they end with.
- Ties between teams or languages, and the order of the members who join, agree with a plain router
  that tries every group. A refusal names the right fault.
- A roster of 10,000 is answered within a second, even if all eleven languages are needed, which
  test/large_roster.stet checks.
- Memory stays constant: test/memory.stet fails if it grows by 1 MB over 200,000 calls of `route`
  and 320 MB of messages, long, short and hostile. The compiler also checks that scoring words and
  searching allocate nothing.
- Training accepts any sample that has a letter. Its indexes and sizes are checked at run time, and
  so is the label that's given to `model.name`, which has to come from that model.
