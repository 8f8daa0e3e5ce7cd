# The Parrot Denies Everything

A web page in which you keep Gerald, a parrot. You type what the household says while burning the
toast, answering the phone or leaving for work. He collects the fragments, practices them when he's
alone, splices them where they share a word, and brings them out at the worst moment.

It's written in Stet, whose pages are experimental. It has only been tried in Chromium.

    stet run --watch    # serves it at http://127.0.0.1:8080, and needs Node 22.15 or later
    stet prove --thorough && stet test --thorough --scripts

## How to play

1. **Talk.** A calm line sticks the third time, or the second in a hectic scene. A "!" or CAPITALS
   makes it stick at once. If you're stuck, "Give me a line" fills in the field.
2. **Leave for work, and listen at the door.** He goes over each new fragment and tries up to five
   splices. He does that at night too, and whether or not you listen.
3. **Come home.** He speaks up when he has something apt. Set him up with a word from one of his
   phrases, or teach him something about a person's sore spot.
4. **Answer him back.** Praise a remark to hear more of it, or scold him so that this person never
   hears it again. To hush him until the right moment, cover him with the tea towel. To be rid of a
   phrase, press "Forget it" in the phrasebook.
5. **Have people round.** On each visit, a stranger can earn a point of trust with a cracker, and two
   with calm talk. Shouting costs a point, until he trusts them. After that he always will.
6. **Fill the scrapbook.** It keeps his twelve best-timed remarks, with the sentences that each came
   from. Drive all eight people to uproar, and he makes the front page.

On a phone that's held sideways, the room is beside the controls. From 667 by 375 to 932 by 430, with
the keyboard closed, his remark, the retort, the answers and the line are in sight together. With
high-contrast (forced) colors, earned points of trust are solid and the rest are rings.

The game is saved in your browser, and nothing that you type leaves it. "Voice" reads his words
aloud, if your device has a voice of its own.

## Answers, uproars and the tea towel

Once a remark's retort has shown, you can answer it once, until your next line or the scene's end.
An answer is a stage direction, so he hears no words in it, and it gives him no chance to speak.

| Answer | What he learns | After an uproar, the audience |
|-|-|-|
| Praise him | The phrase is a favorite, which adds 3 to its appeal with anyone and nothing to its timing. | storms out |
| Scold him | The phrase is no longer a favorite, and is banned for good with this audience. He may still mutter it, splice it and say it to others. Praise never lifts a ban. | stays |
| Deny everything | Nothing. It's offered only after an uproar. | stays for the first denial that they hear in the whole game, and storms out at any other |

- He keeps the three phrases most recently praised. One that has dropped out doesn't come back when
  another is scolded. Left alone, he goes over his favorites first, least recent first, with one
  mutter each. They make no difference to which splices he tries.
- An uproar stops the scene: no cue follows, and no line can be said until it's answered. If the
  audience stays, any cue that was held back then comes, and he lets it go by.
- Moving on without answering an uproar makes the audience storm out too, even if you go before it
  has shown. The next scene begins by saying so.
- Once they've stormed out, nothing more can be said in that scene. He isn't alone, so he doesn't
  rehearse. A visitor can't be let in the next day, but Maggie and Dennis are back for the next scene.
- With anyone in the room, you can cover or uncover him, even in an uproar or after one. Neither is
  an answer or a chance to speak. The towel stays on from scene to scene, until he's left alone.
- Covered, he hears and learns as usual, but lets every chance pass, so his standard falls. A
  stranger earns no trust, and uses up neither the cracker nor the calm lines. Shouting still costs
  a point.
- The phrasebook shows his favorites and bans, and a clipping tells how its remark was answered.
- The answers and the towel are buttons under the line, which Tab reaches. An uproar moves the focus
  to just before its answers, so that a key that was meant for the line can't give one.

## Forgetting a phrase

Each phrase in the phrasebook has a "Forget it" button, which asks first. It can't be used while he's
alone, or on the phrase of a remark that can still be answered, and it gives him no chance to speak.

- The phrase leaves the phrasebook, his latest phrases and his favorites. He no longer performs it,
  mutters it or makes splices from it.
- He doesn't reinvent it as a splice, or pick up it or any scrap of it from another sentence. A whole
  sentence isn't a scrap, so he can still learn `I love you!` after forgetting `I love you too`.
- Nothing else changes. Splices that he has already made from it stay, and he may splice those again.
  Its clippings stay, with their evidence, and so does what its reactions taught him about each
  person's taste in words.
- Say it again as a whole sentence, however calmly, and he picks it up at once and afresh. It's his
  latest phrase, it needs practice, and it has been rehearsed and performed 0 times. Its earlier
  tellings no longer make it stale, in appeal or in timing. What was a splice is now "Picked up".
- A scolding is for good, so a phrase that's taught again is still banned with the same people.
- The transcript goes on showing what has happened in the scene, and the forgetting adds no line to it.
- If another tab leaves him alone or starts over while the question is open, the question goes.

## Two tabs

Every tab plays the same game, and nothing that the page does by itself undoes a move or a "Start
over". Listening at the door goes on by itself, so it never saves the game. It keeps a bookmark under
"parrot.door", with just the day, the scene and how many mutters are still to come. Every tab shows
the mutters up to it, and the next move in any tab saves them with the game. Listening doesn't pause
while you're in another tab. Two presses at the same instant can still clash, as "Limits" says.

## The rules that he keeps

The rules in these tables are proved, for every line that could be typed and every move of the game.
A move is saying a line, changing the scene, offering a cracker, listening at the door, answering a
remark, covering or uncovering him, or making him forget a phrase. What's only tested comes after them.

| His words | Where |
|-|-|
| Splitting a line into words adds nothing, moves nothing and loses no letter or digit, though an accent may be joined to its letter. Neighboring words had no letter, digit or end of a sentence between them. Every kind of number, such as `½` or `²`, counts as a digit. | words.stet, words_spec.stet |
| He hears every sentence that the household says with him in the room, and no others. | game.stet |
| Every word of a phrase is from a sentence that he heard, and every neighboring pair was side by side in one. Capitals and the style of an apostrophe may differ. | memory.stet |
| A splice follows one phrase up to a word that they share, and the other phrase after it. | memory.stet |
| A phrase's words never change, and the sources that are given for it hold just those words. He never gains a second copy of a phrase that he remembers. | game.stet, memory.stet |

| Rehearsing and performing | Where |
|-|-|
| He never performs a phrase before rehearsing it. | game.stet |
| He rehearses only in an empty room, as the scene begins. He's uncovered then, and goes over his favorites first and in order. | game.stet, practice.stet |
| Each rehearsal leaves one mutter at the door, which waits until it's overheard or the scene ends. | game.stet |
| The mutters up to the bookmark at the door count as overheard, once each and in order, and the rest are still to come. A bookmark from another day or scene counts for nothing. | bookmarks.stet |
| He never performs while covered, while an uproar is unanswered, or after the audience has stormed out. | game.stet, house.stet |
| Otherwise, with someone he trusts, he has a chance to speak after each line and each cue (the audience's own line). If he speaks after your line, he lets the next cue go by. | game.stet |
| At each chance he picks the phrase with the highest appeal, and passes only if none meets his standard. He chooses from all that he has rehearsed, except those that are forgotten, banned with this audience or already used in this scene. | choice.stet, game.stet |
| The scrapbook has his twelve best-timed remarks that got more than a shrug, or all of them if there are fewer. The best comes first, and none is there more often than he made it. | clippings.stet |

| Trust | Where |
|-|-|
| He performs only in front of people he trusts, and he starts out trusting no visitor. | game.stet, scenes.stet |
| A move changes only his trust in whoever is listening, and by at most a point. Once it's won it's never lost. | game.stet, trust.stet |
| A stranger's first cracker and first two calm lines earn a point each, not counting any while he's covered. Shouting costs a point. | game.stet, trust.stet |

| Answers and uproars | Where |
|-|-|
| Only his latest remark can be answered: once, before the next line, and in its own scene. It can be denied only if it caused uproar. | game.stet |
| Praise makes a phrase a favorite, and a fourth favorite pushes out the one least recently praised. After a scolding it isn't a favorite, and is banned with that audience. Nothing else changes his favorites or bans, except that a forgotten phrase is no longer a favorite. | game.stet, training.stet |
| He never performs a phrase to someone he was scolded for saying it to, even if it has been forgotten and taught again. | game.stet, house.stet |
| Answering, covering and uncovering never draw a remark from him, or change what he has heard, what he has rehearsed or whom he trusts. | game.stet |
| Only an answer or a change of scene ends an uproar. The audience storms out if you praise him, change the scene, or deny it when they've heard a denial before. Otherwise they stay. | game.stet, house.stet |
| No line can be said in an uproar, or after the audience has stormed out. A visitor who storms out is kept away the next day, and on no other. | game.stet |

| Forgetting and starting over | Where |
|-|-|
| He forgets a phrase only when he's told to. He always does then, unless he's alone or its remark can still be answered. | game.stet |
| Forgetting changes no other phrase, no ban and nobody's trust. It draws no remark from him, and his earlier remarks keep their answers and their sources. | game.stet |
| He never mutters, performs or splices from a forgotten phrase. It comes back only if he hears it again as a whole sentence, and then it needs rehearsing afresh. | game.stet, memory.stet |
| The page makes him forget a phrase, or starts over, only after you've said yes to a question. Otherwise it makes a new game only if it has no save that it can read. Apart from the bookmark at the door, it saves only after a move or starting over. | app.stet |

A ban or a forgetting covers that exact phrase. He may still say a longer one that contains it, or a
splice that he made from it earlier.

These are only tested:

- That each word is whole. The proofs allow a word to be cut at anything but a letter or a digit, so
  they don't say that `don't` or `24/7` is one word. Nor do they say which words are titles such as
  "Mr.", which are shouted, whether a line is calm or a question, or that every kind of number does
  just what a `7` does.
- Which fragments stick, which splices he tries, that he practices anything but his favorites, and
  that each of those gets only one mutter.
- That a forgotten phrase is picked up at once when it's said again, that it's then his latest and no
  longer stale, and that he picks up no scraps of it.
- That a yes does just what the question asked, such as forgetting that phrase and nothing more.
- How a phrase's appeal is worked out from the last line, the scene, the audience, past reactions and
  praise, how his standard rises and falls, and how a remark's timing is judged.
- That each morning is the next day, and the order of a day's scenes and of their cues, including the
  cue that an uproar holds back.
- How many points each visitor needs, and that each visit allows a cracker and two calm lines afresh.
- That your game comes back after a reload, and that "Start over" leaves nothing of the old one saved.
- That the page never saves the game between presses, and so can't undo a move in another tab by itself.
- That the bookmark at the door moves on by one mutter at a time, and goes when its scene does.
- All else that the page shows and does. That includes how long a mutter stays, that it offers no
  answer before the retort has shown, that it makes just the one move that you asked for, and that it
  hands the rules the line that you typed. So too for the sideways layout and for forced colors.
- The voice, which breaks off when a scene ends, when he's covered and when the audience storms out.
  It's tested against fakes, and nobody has listened to it.

The proofs take Stet's libraries on trust, including what Unicode calls a letter or the end of a
sentence. The rule about the page also rests on Stet's experimental model of a page. They say nothing
of a move that panics or runs out of memory. That a word has no ordinary space in it is proved. That
it has no other kind, such as a tab, is checked as each word is made.

If you change the code, the game's claims cover each method of `Game`, even a new one. Any other code
that the page runs as a move is held to less. It can do no more to his trust, hearing and rehearsals
than one line, one cracker or one change of scene may, and can't make him perform when he may not
(house.stet). The other rules, such as which remark he picks, aren't proved of it.

## Which saves load

A saved game is checked as it loads. The page starts a new game in its place, and says so, if it has:

- a word that's blank, has any kind of space in it, or isn't spelled like the key that he matches it by;
- a phrase with a word or a pair that's in none of its sentences, or a sentence that was said to an
  empty room;
- a remark or a mutter that he hasn't rehearsed, or a mutter with someone in the room;
- a remark that names a stranger, or anyone who isn't in its scene;
- more trust than a person can earn, or less than none;
- more than three favorites, the same one twice, or one that he hasn't rehearsed;
- an answer to no remark, a scolding that left no ban, or a remark that waits for an answer though
  it has had one or is from another scene;
- the tea towel on him in an empty room;
- a forgotten phrase that he never had, or that's a favorite, a mutter of this scene or a remark that
  waits for an answer.

That shows that a save agrees with itself, and not that it was played. Someone who edits one can
still add a whole sentence, a second copy of a phrase, a rehearsal, some trust or a better score, or
a number so large that the page breaks until they start over. That honest saves from earlier
versions load is tested, on two that the first version wrote, one from before `sh!t` was a word, one
from before there were answers, one from before he could forget and one from before `½` was a digit.
A game from before forgetting has nothing forgotten. One from before answers has no favorites, bans
or towel, and no remark to answer.

A refused save is kept in the browser under "parrot.unread", even after "Start over". If there's no
room for that copy, the refused save stays where it is, and the page says that it can't save.

## What counts as a word

Every word that he learns is a whole word as it was typed, and every neighboring pair stood together
in a sentence, with no word between them.

- Any character that Unicode calls a number (its category N) is a digit, in these rules and in those
  for shouting. He keeps it as it was typed, so `½` and `1/2` are different words. `Ⅷ` isn't a
  capital, and `CO₂` is shouted just as `CO2` is.
- Currency signs, `%`, `&`, `#`, `@`, `_`, `+`, `°` and asterisks are part of the word that they
  touch. So he won't splice `*rent*` with `rent`, though both touch the same sore spot.
- An `&` that stands alone is a word, and other signs that stand alone are dropped. A line with no
  letter or digit is refused.
- A single full stop, slash or `!` with a letter or digit directly on each side is part of the word,
  as in `example.com`, `24/7` and `sh!t`, and neither ends the sentence nor exclaims it. An
  apostrophe or a hyphen of any style inside a word is part of it too, and so is a comma or a colon
  between digits.
- A hyphen or a minus sign directly before a digit, after a space or at the start of the line, begins
  the word, as in `-5`.
- Any other mark, such as `=` or a bracket, separates words.
- An invisible character never breaks a word, unless it stands for a space.
- `don't` and `don’t` are one word to him. With another style of apostrophe, as in `don´t`, it's a
  different word, and won't splice with them.
- A sentence ends at a `;`, a `…` or any mark that Unicode says ends one, such as `?`, `।` or `‼`.
  The stop after a title, such as `Mr.` or `St.`, doesn't end it.
- Two or more single letters joined by full stops, as in `p.m.` and `U.S.A.`, keep their last stop,
  and it never ends the sentence. So `Home at 6 p.m. Don't wait.` is one sentence.
- A saved game keeps its words just as he learned them, even if these rules would split them
  differently.

## What counts as shouting

- A word with two or more capitals and no small letter is shouted in its own right. `OK` and `TV`
  aren't, and nor are `O.K.` and `T.V.`. Other initials, such as `BBC`, `U.S.A.` and `M&S`, are.
- To judge a line, leave out `I`, `A`, numbers, `OK`, `TV` and `&`. It's shouted if most of the
  remaining words are shouted in their own right, or if any two in a row are, even with the end of a
  sentence between them. Adding or removing a left-out word never changes whether it's shouted.
- A number is a word with no letter in it, such as `£5`, `-5` or `9:30`. `30°C`, `B`, `F***`, `a` and
  `ok` aren't left out, and count as words that aren't shouted. So `F*** OFF` isn't a shouted line.
- Which fragments stick goes by each word, and not by the line. There a word with no small letter,
  such as `I`, `TV` or `6`, is also shouted if it's beside one that's shouted in its own right. So
  `At 6 PM` is calm, but he picks up `6 PM` at once.

## What counts as a question

A line is a question if there's a `?`, `？` or `؟` anywhere after its last word. So `Who?!`, `"Who?"` and
`Who? 😀` are questions, and `Who? Tell me.` isn't. A remark is better timed by 1 after a question,
however many marks it has. Whether the line is also exclaimed or shouted is judged separately. A saved
remark keeps the reaction that it got.

## Limits

- `No!No!` is one word, as `sh!t` is. With a space, `No! No!` is two sentences.
- An emoji isn't spoken, so he doesn't hear it. `I ❤ Gran!` teaches him `I Gran`. Nor does he hear
  a symbol that only looks like a letter, such as `™` or `Ⓐ`. Korean's blank letters are spaces.
- The stop after `St.` or `Dr.` never ends a sentence, and `Mr.Grimsby` is one word. So
  `I live on Baker St. Go away!` is one phrase. That's for a stop on its own: with another mark
  beside it, as in `Baker St., London`, the sentence does end.
- A ban is on one phrase, and so is forgetting. A longer phrase or a splice that contains it can still
  be learned and said.
- A sentence of more than twelve words is picked up in pieces. To teach him a forgotten piece again,
  say that piece by itself.
- A half-typed line isn't kept, and there's no export. A reload, a change of scene and "Give me a
  line" each drop the line. The browser's storage fills at about 10,000 lines, and what's played
  after that is lost when the tab closes.
- A browser has no lock on its storage. If you press something in each of two tabs within a few
  milliseconds, one press may undo the other with no warning, even "Start over".
- Held sideways, a splice of several enormous words can be too tall for the window, and lose its top.
  The transcript has all of it.
- A save need only agree with itself, as "Which saves load" says.

## Where the brief was silent

- The other characters' lines aren't typed, so he never learns them. A suggested line counts as
  typed once you say it.
- A line can have 120 characters. A longer one is refused, and stays in the field to be shortened.
- A phrase has at most twelve words, so a longer outburst is picked up in pieces.
- At the door, a mutter stays for 0.4 seconds a word, with Voice on or off. It gets at least 2.2
  seconds, or 4 for a splice, or 0.6 if it's still showing when you come back to listen.
- A pair of words can span a comma, but not the end of a sentence.
- Whoever is on the phone isn't in the room, and so doesn't count as a stranger.
- A line that's typed before an uproar has had time to show isn't said. The uproar shows at once, and
  the line stays in the field.
- The audience has words for a scolding only after an uproar. An uproar that you walk away from has
  no answer, so its clipping tells none.
- He never speaks his denials, since nobody typed them. They're stage directions.
- Sore spots are short lists of English words. In another language he still learns and splices, as
  long as it has spaces between its words.
- The save keeps every sentence that he heard, even if its phrase is forgotten, so it grows by about a
  megabyte for every 2,000 lines. When the browser has no more room, the page says so and plays on
  without saving.

## The code

It's all in site/src, with each file's tests and styles beside it.

- **The rules** have no vars or views. In the order that a line passes through them, they're words,
  attention, memory, practice, choice, reactions, answers, training and clippings, and game ties them
  together. bookmarks says how far the player has listened at the door. words_spec says what a line's
  words have to be, saves.tests tries honest and forged saves, and answers.tests and game.tests
  compare random play with plain records of the rules.
- **The writing** is in people, scenes, script, narration and hints.
- **The state** is in house, which saves the game and paces its lines, and in listening, which saves
  the bookmark.
- **The views** start at app, and the drawings are in art/.

The scripts in test/ drive the built page in Chromium, for what a page test can't set up.

The page uses Stet's look, tabs, dialog, toasts, icons and data table. It leaves out the tooltips,
since a phone has no pointer to rest, and what they would say is written on the page.
