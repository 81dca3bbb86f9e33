# Reviews

## 2027-01-07, of d515259
One bug was found. Real text below is from Debian's translations of programs, 12 to 19 KB for each
language's sample, with other sentences held out as messages.

### Bug: samples in other alphabets make an unrelated language count as English
**Input.** Train on these three samples, of which the first is README.md's:

| Language | Text |
|-|-|
| English | `please help me, I need to talk to someone. Thank you` |
| Russian | `мне нужна помощь` |
| Greek | `χρειάζομαι βοήθεια` |

Send the isiZulu `Ngicela ungisize, ngidinga ukukhuluma nomuntu`, finish it, and route with a roster
of Anna, who reads English.

**The right answer** is one unknown span, 40 unknown letters, and a doubtful routing, so that the
portal asks which language the person prefers. NOTES.md's rule 4 says that text like none of the
samples is unknown. README.md and the owner allow a language to be taken for a close relative, and
isiZulu is no relative of English. The program gives that answer if English is the only sample.

**What it did.** It gave English 0..45, at 100%. The team is Anna, nothing is missed or unknown, and
`is_doubtful` is false. So the person goes to somebody who can't read them, with no warning.

It isn't down to short samples. These are full and about equal, and the messages are 300 sentences
of each language:

| The model has | isiXhosa called English | Sepedi called English | The isiZulu message |
|-|-|-|-|
| English | 0% | 0% | unknown |
| English, Arabic, Chinese | 53% | 38% | English |
| English, Arabic, Chinese, Hindi, Tamil | 99% | 82% | English |
| English, Afrikaans | 0% | 0% | unknown |
| English, Afrikaans, Arabic, Chinese, Hindi, Tamil | 37% | 22% | English |

With English and ten languages in other alphabets, even `asdfghjkl qwertyuiop` was English. Models
whose languages all share one alphabet, as South Africa's eleven do, didn't show it.

### For the owner to decide
These follow the rules as they're written, but could hurt a user. The model has English, Afrikaans,
isiXhosa and Sepedi.
- **Should an emoji end a word?** It doesn't, so a language can hide behind one, as it can behind a
  bare comma. One isiXhosa word after an English sentence was found 88% of the time after a space,
  and 33% after `😭` or `,`. The owner settled this for punctuation, and README.md names only that.
- **Should `º` be a letter?** It's often typed for `°`. An English sentence that ends in `39°` is
  one span, but with `39º` it gains an unknown one. Adding `1º` or `¯\_(ツ)_/¯` gave a second span
  to 259 of 262 English sentences, and made the other three wholly unknown.
- **Should README.md warn that a high penalty moves the switches?** It only promises fewer. With
  Afrikaans at words 300..500 of an English message, the span was 302..501 at a penalty of 200,
  322..533 at 500, and 352..571 at 1,000. So 71 English words went to the Afrikaans reader.
- An unsampled language is still taken for a relative, as the owner accepted: 26% of French was
  called English.

### What was tried, and found right
- README.md's example, from a project that adds the package, and the ticket's seven cases.
- 30,000 messages in eight scripts, strewn with quotes, digits, emoji, accents, joiners, prefix signs
  and odd whitespace. The spans covered each, split no character by Node's segmenter, and were the
  same in chunks of 1 and 7 bytes. Added digits and punctuation changed no label.
- Upper case and separate accents changed no label in 3,000 mixed messages. Foreign alphabets,
  struck-out text and laughter were unknown to the model of four languages.
- 4,000 conversations with many ties, an open message, letters to overlook and a present counselor
  were routed just as by a separate router that tries every group. Each kind of refusal was right.
- A roster of 10,000 took under 0.1 s, and one of 200,000 under 1 s. Training took 4 s on eleven
  samples of 200,000 random characters, and under 1 s on a letter with 600,000 accents.
