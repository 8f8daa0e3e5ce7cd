# The Parrot Denies Everything

A web page in which you keep Gerald, a parrot. You type what the household says while burning the
toast, answering the phone or leaving for work. He collects the fragments, practices them when he's
alone, splices them where they share a word, and brings them out at the worst moment.

It's written in Stet, whose pages are experimental. It has only been tried in Chromium.

    stet run --watch    # serves it at http://127.0.0.1:8080, and needs Node 22.15 or later
    stet prove --thorough && stet test --thorough --scripts

## How to play

1. **Talk.** A calm line sticks the third time, or the second in a hectic scene. A "!" or CAPITALS
   makes it stick at once. If you're stuck, "Give me a line" fills in the field.
2. **Leave for work, and listen at the door.** He goes over each new fragment and tries up to five
   splices. He does that at night too, and whether or not you listen.
3. **Come home.** He speaks up when he has something apt. Set him up with a word from one of his
   phrases, or teach him something about a person's sore spot.
4. **Have people round.** On each visit, a stranger can earn a point of trust with a cracker, and two
   with calm talk. Shouting costs a point, until he trusts them. After that he always will.
5. **Fill the scrapbook.** It keeps his twelve best-timed remarks, with the sentences that each came
   from. Drive all eight people to uproar, and he makes the front page.

The game is saved in your browser, and nothing that you type leaves it. "Voice" reads his words
aloud, if your device has a voice of its own.

## The rules that he keeps

These are proved, for every way of playing. A saved game is checked as it loads, and is refused if
it has a phrase that he couldn't have heard, or a remark that's unrehearsed or made to a stranger.

| Rule | Where |
|-|-|
| Every word of every phrase is in a sentence that he heard, and every neighboring pair was side by side in one. Capitals and the style of an apostrophe may differ. | memory.stet |
| The only sentences that he hears are those of the lines that the household says with him in the room. | game.stet |
| He never performs a phrase before rehearsing it, and rehearses only in an empty room. | game.stet |
| He performs only in front of someone he trusts. He starts out trusting no visitor, trust rises a point at a time, and once it's won it's never lost. | game.stet, trust.stet |
| Given the appeal of each phrase that he could use, he picks the highest, and passes only if none meets his standard. | choice.stet |
| The scrapbook has twelve remarks that got more than a shrug, or all of them if there are fewer. They're in order of timing, and none that's left out was better timed. | clippings.stet |
| "Start over" erases the game only after a yes. This rests on Stet's experimental model of a page. | app.stet |

These are only tested:

- How a line is split into sentences and words, and which of them are shouted. The proofs above
  start from the words that this finds.
- Which fragments stick, and which splices he tries.
- How a phrase's appeal is worked out from the last line, the scene, the audience and past reactions,
  and how its timing is judged.
- What earns a stranger trust, and the order of a day's scenes.
- All that the page shows and does, including that it hands the rules the line that you typed. The
  voice is tested against a fake, and nobody has listened to it.

## What counts as a word

Every word that he learns is a whole word as it was typed, and every neighboring pair stood together
in a sentence, with no word between them.

- Currency signs, `%`, `&`, `#`, `@` and asterisks are part of the word that they touch. So he won't
  splice `*rent*` with `rent`, though both touch the same sore spot.
- An `&` that stands alone is a word, and other signs that stand alone are dropped. A line with no
  letter or digit is refused.
- A single full stop or slash with a letter or digit directly on each side is part of the word, as
  in `example.com` and `24/7`. So is an apostrophe, a hyphen or an invisible joiner inside a word,
  and a comma or a colon between digits. Any other mark, such as `_`, `+` or `°`, separates words.
- Two or more single letters joined by full stops, as in `p.m.` and `U.S.A.`, keep their last stop,
  and it never ends the sentence. So `Home at 6 p.m. Don't wait.` is one sentence.
- A saved game keeps its words just as he learned them, even if these rules would split them
  differently.

## What counts as shouting

- A word with two or more capitals and no small letter is shouted in its own right. A line is
  shouted if most of its words are, not counting an `&`.
- `I`, `A`, numbers, `OK` and `TV` are shouted only beside such a word. That goes for `O.K.` and
  `T.V.` too. So they never make a calm line count as shouted.
- Other initials, such as `BBC`, `U.S.A.` and `M&S`, still count as shouting, and so does an `OK` or
  a `TV` beside them.

## Where the brief was silent

- The other characters' lines aren't typed, so he never learns them. A suggested line counts as
  typed once you say it.
- A pair of words can span a comma, but not the end of a sentence.
- Whoever is on the phone isn't in the room, and so doesn't count as a stranger.
- He never speaks his denials, since nobody typed them. They're stage directions.
- Sore spots are short lists of English words. In another language he still learns and splices, as
  long as it has spaces between its words.
- He forgets nothing, so the save grows by about a megabyte for every 2,000 lines. When the browser
  has no more room, the page says so and plays on without saving.

## The code

It's all in site/src, with each file's tests and styles beside it.

- **The rules** have no vars or views. In the order that a line passes through them, they're words,
  attention, memory, practice, choice, reactions and clippings, and game ties them together.
- **The writing** is in people, scenes, script, narration and hints.
- **The state** is in house, which saves the game and paces its lines.
- **The views** start at app, and the drawings are in art/.

The page uses Stet's look, tabs, dialog, toasts, icons and data table. It leaves out the tooltips,
since a phone has no pointer to rest, and what they would say is written on the page.
