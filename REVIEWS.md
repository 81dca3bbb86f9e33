# Reviews

## 2027-01-07, of d515259
One bug was found. Real text below is from Debian's translations of programs, 12 to 19 KB for each
language's sample, with other sentences held out as messages.

### Bug: samples in other alphabets make an unrelated language count as English
**Input.** Train on these three samples, of which the first is README.md's:

| Language | Text |
|-|-|
| English | `please help me, I need to talk to someone. Thank you` |
| Russian | `мне нужна помощь` |
| Greek | `χρειάζομαι βοήθεια` |

Send the isiZulu `Ngicela ungisize, ngidinga ukukhuluma nomuntu`, finish it, and route with a roster
of Anna, who reads English.

**The right answer** is one unknown span, 40 unknown letters, and a doubtful routing, so that the
portal asks which language the person prefers. NOTES.md's rule 4 says that text like none of the
samples is unknown. README.md and the owner allow a language to be taken for a close relative, and
isiZulu is no relative of English. The program gives that answer if English is the only sample.

**What it did.** It gave English 0..45, at 100%. The team is Anna, nothing is missed or unknown, and
`is_doubtful` is false. So the person goes to somebody who can't read them, with no warning.

It isn't down to short samples. These are full and about equal, and the messages are 300 sentences
of each language:

| The model has | isiXhosa called English | Sepedi called English | The isiZulu message |
|-|-|-|-|
| English | 0% | 0% | unknown |
| English, Arabic, Chinese | 53% | 38% | English |
| English, Arabic, Chinese, Hindi, Tamil | 99% | 82% | English |
| English, Afrikaans | 0% | 0% | unknown |
| English, Afrikaans, Arabic, Chinese, Hindi, Tamil | 37% | 22% | English |

With English and ten languages in other alphabets, even `asdfghjkl qwertyuiop` was English. Models
whose languages all share one alphabet, as South Africa's eleven do, didn't show it.

### For the owner to decide
These follow the rules as they're written, but could hurt a user. The model has English, Afrikaans,
isiXhosa and Sepedi.
- **Should an emoji end a word?** It doesn't, so a language can hide behind one, as it can behind a
  bare comma. One isiXhosa word after an English sentence was found 88% of the time after a space,
  and 33% after `😭` or `,`. The owner settled this for punctuation, and README.md names only that.
- **Should `º` be a letter?** It's often typed for `°`. An English sentence that ends in `39°` is
  one span, but with `39º` it gains an unknown one. Adding `1º` or `¯\_(ツ)_/¯` gave a second span
  to 259 of 262 English sentences, and made the other three wholly unknown.
- **Should README.md warn that a high penalty moves the switches?** It only promises fewer. With
  Afrikaans at words 300..500 of an English message, the span was 302..501 at a penalty of 200,
  322..533 at 500, and 352..571 at 1,000. So 71 English words went to the Afrikaans reader.
- An unsampled language is still taken for a relative, as the owner accepted: 26% of French was
  called English.

### What was tried, and found right
- README.md's example, from a project that adds the package, and the ticket's seven cases.
- 30,000 messages in eight scripts, strewn with quotes, digits, emoji, accents, joiners, prefix signs
  and odd whitespace. The spans covered each, split no character by Node's segmenter, and were the
  same in chunks of 1 and 7 bytes. Added digits and punctuation changed no label.
- Upper case and separate accents changed no label in 3,000 mixed messages. Foreign alphabets,
  struck-out text and laughter were unknown to the model of four languages.
- 4,000 conversations with many ties, an open message, letters to overlook and a present counselor
  were routed just as by a separate router that tries every group. Each kind of refusal was right.
- A roster of 10,000 took under 0.1 s, and one of 200,000 under 1 s. Training took 4 s on eleven
  samples of 200,000 random characters, and under 1 s on a letter with 600,000 accents.

## 2027-01-07, a second review, of 3f26c4f
One small bug was found. The bug above is still open, and is the worse of the two. Real text is from
Debian's translations again, with 15 KB samples of English, Afrikaans, isiXhosa and Sepedi unless it
says otherwise.

### Bug: circled and squared letters take the label before them, and aren't unknown
**Input.** Train on README.md's two samples. Send `please help me ⓝⓖⓘⓒⓔⓛⓐ ⓤⓝⓖⓘⓢⓘⓩⓔ`, finish it, and
route with a roster of Anna, who reads English. `please help me 🅽🅶🅸🅲🅴🅻🅰 🆄🅽🅶🅸🆂🅸🆉🅴` does the same.

**The right answer** is English 0..15 and then an unknown span, with 15 unknown letters and a
doubtful routing. README.md says that styled letters are unknown, as the owner settled. The program
gives that answer for the same words in `𝐛𝐨𝐥𝐝` or `ｗｉｄｅ` letters.

**What it did.** It gave English 0..61, at 100%. The team is Anna, nothing is missed or unknown, and
`is_doubtful` is false. So the isiZulu half goes to her with no warning. Of 200 isiXhosa sentences
after an English one, all made an unknown span in bold letters, and none in `ⓐ`, `🄰` or `🅰`.

Unicode files these as symbols, which NOTES.md says are skipped, but a reader sees letters. A
message that has nothing else is unknown and doubtful, so only a mixed one is hurt.

### For the owner to decide
- **Should a repeated word count as new evidence each time?** It does, so
  `I'm scared and I don't know what to do, I want to die die` ends in an Afrikaans span, and a
  counselor who's handed the English spans doesn't get those words. One `die` stays English.
  Signing off with `x x x x x x x` made a Sepedi span.
- **Is the default penalty low enough for a short plea?** `ndicela uncedo` alone is isiXhosa, but
  after `I'm scared and I don't know what to do` the whole message is English. That's rare: two
  isiXhosa words after an English sentence were lost once in 216 tries, and three never.
- **Should README.md warn of Spanish and Portuguese too?** It names French and Italian. 30% of
  Spanish was called English, and 15% of Portuguese. With nine samples of Bantu languages beside
  English and Afrikaans, it was 44% and 24%. Those nine overlapped, being drawn from three languages.

### What was tried, and found right
- The last ticket's promises, against the package as it was before it. 20,000 messages with invalid
  bytes and odd whitespace, some cut short, were sent a byte at a time. Labels, letters and the byte
  at which each span was returned were the same, and all 23,627 switches began where the ticket
  says. The benchmark is as fast.
- 20,000 messages built from a known answer, with words that two languages share and runs of 3 to 40
  words around the delay. At penalties of 10 and 14, every word got a label that the rules allow.
- Nine penalties on 4,000 mixed messages. Up to 50, raising it never added a span. From 100 to 500
  it added one to at most 11 messages, though the total fell at each step.
- Upper case in six languages, and separate or half-composed accents. At most 4 messages in 300
  changed, which was in Turkish, with its `İ` and `ı`.
- Unsampled alphabets against a model with Hindi, Tamil, Thai, Chinese, Korean, Arabic or Russian.
  They were unknown, except that some Japanese was called Chinese.
- Samples of very unequal sizes, and samples repeated 20 times. Training took 9 s on eleven samples
  of a million words, 1.5 s on 500,000 tiny ones, and 0.2 s on a pile of 600,000 mixed accents.
- From an importing project, made_up.stet, and 128,000 conversations that share one model across
  cores. The demo runs, and the 93 tests also pass as JavaScript and as Wasm.
