# Reviews

## 2027-01-09, at cad6d52

I played the built page in Chromium, by mouse, keys and touch, at widths from 360 to 1280.

- **Words:** about 60 awkward lines, and 600 random ones with invisible and odd characters.
- **Forgetting:** with the phrasebook searched, filtered and on its last page, by a double tap, and
  then teaching the phrase again.
- **Saves:** one cut short, a second bad one, and a full storage with two tabs open.
- **A long game:** 33 days of random play, with 2,551 phrases and 2,564 remarks. A separate script
  found no unheard pair, no second copy of a phrase, and no remark that was banned, unrehearsed or
  made after a storming out. It reloads, and a move takes under 0.3 seconds, even with 300 phrases
  forgotten.

I didn't listen to the voice, or try another browser.

### Bugs

Each line is said over the toast in a new game.

**1. Fractions and raised or lowered digits vanish, so he says words and pairs that nobody typed.**

| Typed | He should pick up | He picked up |
|-|-|-|
| `I drank 1½ pints!` | `I drank 1½ pints` | `I drank 1 pints` |
| `I ate ½ the cake!` | `I ate ½ the cake` | `I ate the cake` |
| `The flat is 40m²!` | `The flat is 40m²` | `The flat is 40m` |
| `CO₂ is bad!` | `CO₂ is bad` | `CO is bad` |

SPEC.md says that every word was typed and every neighboring pair was heard together, and README.md
that each is "a whole word as it was typed". Nobody said "1" or "CO", or "ate" next to "the". These
are numbers that are spoken, so the limits for emoji and punctuation don't cover them. He went on to
mutter "I ate the cake", and to perform it at dinner after `Who ate my cake?`. The door gave its
source as Dennis's "I ate the cake!", which Dennis never said.

**2. The stop after some titles ends the sentence, and he loses the title.** README.md says that
the stop after a title doesn't end a sentence, unless another mark is beside it.

| Typed | He should pick up | He picked up |
|-|-|-|
| `Insp. Finch is a fool!` | `Insp Finch is a fool` | `Finch is a fool` |
| `Prof. Plum did it!` | `Prof Plum did it` | `Plum did it` |
| `Mrs. Pry is nosy!`, with a no-break space (U+00A0) after the stop, as in pasted text | `Mrs Pry is nosy`, as with a plain space | `Pry is nosy` |

`Sgt.` goes the same way. This one is minor, since he makes nothing up.

### For the owner to decide

These follow README.md, or it's silent on them, but each could catch a player out. I saw them all.

- **A typo outlives forgetting, in splices that the phrasebook hides.** Say `The vicar is drnuk!` and
  `The cat is asleep!`, leave for work without listening, and at dinner forget the first. The
  phrasebook has only "The cat is asleep", and two splices that he's keeping to himself. Two lines
  about the cat then got "The cat is drnuk". It has no "Forget it" until he has said it or been
  overheard, and meanwhile he may splice it again.
- **A phrase that's taught again can still suffer for an earlier telling.** He said "Purple monkeys
  dance" once to Dennis, who shrugged. Forgotten, taught again and rehearsed, it wasn't said in 20
  lines on the phone with Dennis in the room. Without that shrug he said it at the first cue.
  README.md keeps each person's taste in words, but the ticket says that earlier tellings no longer
  make it stale in appeal.
- **One more word gets round a ban or a forgetting.** Scolded for saying "The vicar is drunk" to
  Dennis, he learned `Oh, the vicar is drunk!` and said that to Dennis the next day. With "The vicar
  is drnuk" forgotten, he picked up all of `I hear the vicar is drnuk again!`.
- **The rules for marks still leave some half words.** `F--k it!` gives "F k it". `Oh s#!t!` gives
  "Oh s#" and "t". `I am -£50 overdrawn!` gives "I am £50 overdrawn". `It is .5 of a mile!` gives
  "5 of a mile", `Open 9–5 daily!` gives "Open 9 5 daily", and `Go to No. 10!` gives just "10".
  The Catalan `col·legi` and the Hebrew `צה"ל` each become two words.
- **The storage may fill sooner than README.md's 10,000 lines.** My 2,361 lines took 1.8 million
  characters, so at that rate it fills at about 7,000. When it's full the page does say so, but
  there's no export, and the only way to make room is to start over.
- **A half-typed line survives "Start over" during the toast,** though not during the phone call.

## 2027-01-09, at a900616

A second review of the same code, in Chromium, of what the first one left out. These all worked:

- **Visits and uproars:** a game played to the front page, with crackers, the tea towel, all three
  answers and visitors who stay away. Its scrapbook had the twelve best remarks, and copied one
  rightly. At 1280 by 800 the doorstep fit in every visit, even with five visitors away.
- **Storage:** blocked, cleared during play, a tab that was frozen or reached by Back while another
  played on, and starting over with another tab open on each part of the page.
- **Old saves:** all five samples load. I forgot each of their 21 phrases and taught it again. One
  came back without the stray accent that an early version took for a word.
- **Doing it twice:** double clicks and taps on the scenes' buttons at seven sizes, and a held Enter.
- **The rest:** dark mode, a width of 320, HTML in a line, 600 lines in one scene, and phrases that
  repeat one word. With a stand-in voice, he chose the local one and broke off when he should.

I didn't listen to a real voice, or try another browser.

### Bugs

Both are minor.

**1. A tab that's listening at the door can undo another tab's move, even "Start over".** Teach him
a few phrases, leave for work, shut the door and open the game in a second tab. Press "Listen at the
door" in the first. Just as a mutter is due there, press "Sit down to dinner" in the second, or say
yes to "Start over".

Both tabs should go to dinner, or to a new game. README.md says that "Start over" leaves nothing of
the old one saved. The second tab did save its move, but the first then saved the old game over it.
Both were back at "Nobody home" with no warning, and the game that I had erased was still saved.

It's rare, but takes only one player, since the listening tab saves by itself every few seconds. I
swept the press from 0.5 to 0.65 seconds after "Listen at the door", and lost it in 5 tries of 90:
once with three phrases taught, and four times with about 600. The two saves were 3 to 14 ms apart.

**2. With high-contrast colors, every trust meter shows no trust.** Turn on forced colors, as a
Windows contrast theme does. I used Chromium's emulation, both light and dark. In a new game, leave
for work, shut the door, let Gran in and have her offer a cracker.

Her meter should show one point of two, as it does in ordinary colors. It showed two empty rings.
So did a full meter, and those on the doorstep, so the player can't see whom he trusts or how near
anyone is.

### For the owner to decide

README.md is silent on these. I saw them all.

- **A question counts only if `?` is its very last character.** Teach him `The vicar is drunk!`,
  leave him alone and sit down to dinner. `Is our vicar still drunk?` gets a gasp, and so does that
  line with `!?`. With `?!`, in quotation marks, with an emoji after it or with `？`, the same remark
  gets only a laugh, and ranks lower in the scrapbook.
- **Teaching him a splice that he's keeping secret seems to fail.** Say `The vicar is drunk!` and
  `The cat is asleep!`, leave him alone without listening, and then say `The cat is drunk!` to a
  stranger. "Gerald knows that one already", but it isn't in the phrasebook or his latest phrases,
  so a sentence that you've just typed has no "Forget it".
- **On a phone held sideways, you miss his remark.** At 844 by 390, with the focus in the line, his
  bubble was above the top of the window and the transcript below its foot. "Praise him" and
  "Scold him" appeared for a remark that hadn't been in sight.
- **A Hebrew or Arabic line with a Latin word in it is shown out of order.** In
  `אני אוהב את Gran מאוד!`, the words before "Gran" are drawn to its left and the one after it to its
  right, so from the right it reads last word first. That's so in the transcript, the bubble and his
  latest phrases.
