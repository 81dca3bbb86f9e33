# spotter
Marks where a message changes language, as its bytes arrive. You give it sample texts for up to
eleven languages. It returns labeled spans and each language's share, in constant memory for each
conversation. It was made so that a helpline can find a counselor who can read a whole message.

## Using it
Add this folder to your project with `stet add PATH local/spotter`, and then:

```stet
import local/spotter { Conversation, Model, Sample }

fn main() {
  // Real samples should be far longer than these.
  model = Model.train([
    Sample { language: "English", text: "please help me, I need to talk to someone. Thank you" },
    Sample { language: "isiZulu", text: "ngicela ungisize, ngidinga ukukhuluma nomuntu. Ngiyabonga" },
  ])

  var conversation = Conversation.new(model)
  var spans = conversation.push("I need to talk, ngice")  // A chunk can end anywhere.
  spans += conversation.push("la ungisize")
  report = conversation.finish()

  for span in spans + report.spans {
    Console.print("{span.start}..{span.end} {model.name(span.label)}")
  }

  for share in report.shares { Console.print("{model.name(share.label)} {share.percent}%") }
}
```
```text
0..16 English
16..32 isiZulu
isiZulu 58%
English 42%
```

| Call | What it does |
|-|-|
| `Model.train(samples)` | Builds the score tables, which all conversations then share. |
| `Conversation.new(model, switch_penalty)` | The penalty is optional: 10 to 1,000 bits, and 14 by default. Raise it for fewer switches. |
| `conversation.push(chunk)` | Takes more bytes, and returns the spans that have ended. They are never revised. |
| `conversation.current_label()` | The label of the span that's still open, once that's decided. |
| `conversation.finish()` | Ends the message, and returns its remaining spans and its shares. |
| `conversation.shares()` | The shares of all the finished messages together. |
| `model.label(text)` | Returns all the spans and shares of one whole message. |
| `model.name(label)` | A label's language, or "unknown". |

Offsets are in bytes, and shares are of letters. demo/main.stet is a longer example, which
`stet build demo/main.stet -o tmp/demo` builds. No real language comes with the package, but
made_up.stet invents some for your tests.

**Samples.** Give each language at least a few thousand letters of the kind of text that you expect,
and about as much as the others. A language with a much smaller sample loses text to its relatives.
A language with no sample is usually unknown, but one that's close to a sampled language is taken
for it, as Dutch is for Afrikaans, and French often is for English. One or two words alone are
often unknown.

## How it works
Each run of three bytes in a word has a row of one-byte costs: one for each language, and one for
unknown text. One vector addition scores them all. After each word, a Viterbi search extends the
best labeling for each label, with a penalty for switching. A word's label is final 15 words later.

On one core of a 2 GHz Xeon, bench/main.stet labels 70 to 100 MB a second, and trains on 840 KB in
under 0.2 s.

## What's proved, and what's tested
**Proved,** for calls that return:
- A message's first span starts at 0, each next one starts where the last ended, and the final one
  ends with the message, however it's cut into chunks. That each ends after it starts is checked on
  every call.
- If there are any shares, their percentages add up to 100.

The compiler also checks that scoring words and searching allocate nothing. A conversation's state
has a fixed size: measured by hand, a program that labeled one message of 5 GB stayed at 2 MB.

**Only tested,** mostly on generated messages in made-up languages:
- No span splits a character, or a letter from its accent, or a joined emoji.
- Digits and punctuation, put anywhere, change no letter's label.
- Text that's too short, foreign, or a tie between languages is unknown.
- The labels agree with those of a slow, plain labeler, and don't depend on the chunks.
- The shares match the letters in the spans, and each percentage is within a point.
- No bytes cause a panic, including invalid UTF-8 and messages of 20 MB. Indexes and counts that
  aren't proved safe are checked at run time.
