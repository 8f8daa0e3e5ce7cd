# The Parrot Denies Everything

This is a web page in which you keep Gerald, a parrot. You type what the household says while burning
the toast, answering the phone or leaving for work. He collects the fragments, practices them when
he's alone, splices them where they share a word, and brings them out at the worst moment.

## Starting it

The page is written in Stet, and needs Node 22.15 or later. Run this, and open http://127.0.0.1:8080.

    stet run --watch

Your game is saved in the browser, and nothing that you type leaves it. Stet's pages are experimental,
and this one has only been tried in Chromium.

## A first day

A new game opens with Dennis burning the toast, and you type his lines. Say these two, with their
exclamation marks.

> **Maggie:** Dennis, what’s that smell?\
> **Dennis:** `My casserole smells lovely!`\
> *Gerald picks up “My casserole smells lovely”.*\
> **Maggie:** Is breakfast meant to be black?\
> **Dennis:** `Smells like a dead rat!`\
> *Gerald picks up “Smells like a dead rat”.*\
> **Maggie:** Whose fault is this?

Press "Leave for work", "Shut the door behind you" and "Listen at the door". He goes over both
phrases, and then notices that they share a word.

> **Gerald:** My casserole smells lovely\
> **Gerald:** Smells like a dead rat\
> **Gerald:** My casserole smells like a dead rat

Now press "Sit down to dinner".

> *Dennis has cooked. It is brown.*\
> *Gerald is exactly where he was left, and slightly out of breath.*\
> **Dennis:** Well? How is my casserole?\
> **Gerald:** My casserole smells like a dead rat\
> **Dennis:** That’s it! It’s him or me!

That's an uproar, and it goes in the scrapbook. Press "Deny everything" to smooth it over.

> *Maggie denies everything. Gerald is just an ordinary bird.*\
> **Dennis:** Didn’t he? I must get my ears looked at.

Spend the rest of the evening letting visitors in, and win Gerald over to them with calm talk and a
cracker. To set him up, use a word from one of his phrases, or teach him something about a person's
sore spot. If you're stuck, "Give me a line" fills in the field. Then turn in for the night, switch
off the lamp and start another day. Drive all eight people to uproar, and he makes the front page.

## What's proved, and what's only tested

The heart of the game is proved, for every line that could be typed and every move that could be made.

- Every word that he says is from a sentence that he heard, and every neighboring pair was side by
  side in one. Capitals and the style of an apostrophe may differ.
- He never performs a phrase before rehearsing it.
- He performs only in front of people he trusts.

So are most of the rules for answering him, earning his trust and making him forget. His judgment is
only tested: which fragments stick, which splices he tries and how good a remark is. So is all that
the page shows, and that it hands the rules the line that you typed and makes just the move that you
asked for. Below, a rule is proved only if it's listed as proved.

The proofs take Stet's libraries on trust, including what Unicode calls a letter or the end of a
sentence, and those about the page rest on Stet's experimental model of one. They say nothing of a
move that panics or runs out of memory. This runs the proofs and the tests, which need `node` and
`chromium` on the PATH.

    stet prove --thorough && stet test --thorough --scripts

## The rules in detail

A *move* is saying a line, changing the scene, offering a cracker, listening at the door, answering a
remark, covering or uncovering him, or making him forget a phrase. The *audience* is whoever the
household is talking to, and a *cue* is the audience's own line.

### Hearing and rehearsing

These are proved, in game.stet, memory.stet and practice.stet:

- He hears every sentence that the household says with him in the room, and no others. So he never
  learns a cue.
- A splice follows one phrase up to a word that they share, and the other phrase after it.
- A phrase's words never change, and the sources that are given for it hold just those words. He
  never gains a second copy of a phrase that he remembers.
- He rehearses only in an empty room, as the scene begins, and goes over his favorites first, from the
  one least recently praised.
- Each rehearsal leaves one mutter at the door, which waits until it's overheard or the scene ends.

These are only tested:

- A line can have 120 characters. A longer one is refused, and stays in the field to be shortened. A
  suggested line counts as typed once you say it.
- A calm line sticks the third time, or the second in a hectic scene. A "!" or shouting makes it stick
  at once. A phrase has at most twelve words, so a longer outburst is picked up in pieces.
- By day and at night, whether or not you listen, he goes over each new fragment and tries up to five
  splices. Each favorite gets one mutter, and they make no difference to which splices he tries.
- At the door, a mutter stays for 0.4 seconds a word, with Voice on or off. It gets at least 2.2
  seconds, or 4 for a splice, or 0.6 if it's still showing when you come back to listen.
- Each morning is the next day, and a day's scenes and their cues come in order.

### Performing

These are proved, in game.stet, choice.stet and clippings.stet:

- He never performs while covered, while an uproar is unanswered, or after the audience has stormed out.
- Otherwise, with someone he trusts, he has a chance to speak after each line and each cue. If he
  speaks after your line, he lets the next cue go by.
- At each chance he picks the phrase with the highest appeal, and passes only if none meets his
  standard. He chooses from all that he has rehearsed, except those that are forgotten, banned with
  this audience or already used in this scene.
- The scrapbook has his twelve best-timed remarks that got more than a shrug, or all of them if there
  are fewer. The best comes first, and none is there more often than he made it.

These are only tested:

- A phrase's appeal comes from the last line, the scene, the audience and past reactions. Being a
  favorite adds 3 to it with anyone, and nothing to its timing. His standard falls at each chance that
  he lets pass, even while he's covered, and rises after a remark.
- A remark is better timed by 1 after a question, however many marks that has and however loud it is.
  A line is a question if there's a `?`, `？` or `؟` anywhere after its last word. So `Who?!`,
  `"Who?"` and `Who? 😀` are questions, and `Who? Tell me.` isn't.

### Trust

These are proved, in game.stet and trust.stet:

- He starts out trusting no visitor. A move changes his trust in nobody but the audience, and by at
  most a point. Once it's won it's never lost.
- A stranger's first cracker and first two calm lines earn a point each. While he's covered they earn
  nothing, and aren't used up. Shouting costs a point, even then.

It's only tested how many points each visitor needs, and that each visit allows a cracker and two calm
lines afresh. Whoever is on the phone isn't in the room, and so isn't a stranger.

### Answers, uproars and the tea towel

These are proved, in game.stet and training.stet:

- Only his latest remark can be answered: once, before the next line, and in its own scene. It can be
  denied only if it caused uproar.
- Praise makes a phrase a favorite, and a fourth favorite pushes out the one least recently praised.
  After a scolding it isn't a favorite, and is banned with that audience. Nothing else changes his
  favorites or bans, except that a forgotten phrase is no longer a favorite.
- He never performs a phrase to someone he was scolded for saying it to, even if it has since been
  praised, or forgotten and taught again.
- Answering, covering and uncovering never draw a remark from him, or change what he has heard, what
  he has rehearsed or whom he trusts.
- Only an answer or a change of scene ends an uproar. The audience storms out if you praise him,
  change the scene, or deny it when they've heard a denial before, on any day. Otherwise they stay.
- No line can be said in an uproar, or after the audience has stormed out. A visitor who storms out is
  kept away the next day, and on no other.
- You can cover or uncover him whenever anyone is in the room, even in an uproar or after one. The
  towel stays on from scene to scene, until he's left alone.

These are only tested:

- The answers are offered once the retort has shown. They and the towel are buttons under the line,
  which Tab reaches. An uproar moves the focus to just before its answers, so that a key that was
  meant for the line can't give one.
- An answer is a stage direction, and so are his denials, since nobody typed them. The audience has
  words for a scolding only after an uproar.
- He may still mutter a banned phrase, splice it and say it to others. Covered, he learns as usual.
- An uproar holds back the next cue. If the audience stays, the cue then comes, and he lets it go by.
- An uproar counts even before it has shown. If you say a line then, the uproar shows at once and the
  line stays in the field. If you move on, the next scene begins by saying who stormed out.
- He isn't alone after a walkout, so he doesn't rehearse. Maggie and Dennis are back for the next scene.
- The phrasebook shows his favorites and bans, and a clipping tells its remark's answer, if it had one.

### Forgetting and starting over

Each phrase in the phrasebook has a "Forget it" button. These are proved, in app.stet and game.stet:

- The page makes him forget a phrase, or starts over, only after you've said yes to a question.
  Otherwise it makes a new game only if it has no save that it can read.
- He forgets a phrase only when he's told to. He always does then, unless he's alone or its remark can
  still be answered.
- Forgetting changes no other phrase, even a splice that he made from it, and nobody's trust. It draws
  no remark from him, and his earlier remarks keep their answers and their sources.
- He never mutters, performs or splices from a forgotten phrase. It comes back only if he hears it
  again as a whole sentence, and then it needs rehearsing afresh.

These are only tested:

- A yes does just what the question asked, and "Start over" leaves nothing of the old game saved. If
  another tab leaves him alone or starts over while a question about a phrase is open, the question goes.
- A forgotten phrase leaves the phrasebook and his latest phrases, and the transcript stays as it was.
  What its reactions taught him about each person's taste in words stays too, and he may go on
  splicing what he made from it.
- He picks up no scrap of it from another sentence. A whole sentence isn't a scrap, so he can still
  learn `I love you!` after forgetting `I love you too`.
- Say it again as a whole sentence, however calmly, and he picks it up at once. It's his latest phrase,
  it has been rehearsed and performed 0 times, and what was a splice is now "Picked up". Its earlier
  tellings no longer make it stale, in appeal or in timing.

### What counts as a word

It's proved that splitting a line into words adds nothing, moves nothing and loses no letter or digit,
though an accent may be joined to its letter. Neighboring words had no letter, digit or end of a
sentence between them, though they may have had a comma. That a word has no ordinary space in it is
proved, and that it has no other kind is checked as each word is made.

The proofs allow a word to be cut at anything but a letter or a digit. So it's only tested that each
word is whole, by these rules:

- Any character that Unicode calls a number (its category N) is a digit, and does just what a `7` does,
  here and in shouting. He keeps it as it was typed, so `½` and `1/2` are different words. `Ⅷ` isn't
  a capital, and `CO₂` is shouted just as `CO2` is.
- Currency signs, `%`, `&`, `#`, `@`, `_`, `+`, `°` and asterisks are part of the word that they
  touch. So he won't splice `*rent*` with `rent`, though both touch the same sore spot.
- An `&` that stands alone is a word, and other signs that stand alone are dropped. A line with no
  letter or digit is refused.
- A single full stop, slash or `!` with a letter or digit directly on each side is part of the word,
  as in `example.com`, `24/7` and `sh!t`, and neither ends the sentence nor exclaims it. An
  apostrophe or a hyphen of any style inside a word is part of it too, and so is a comma or a colon
  between digits.
- A hyphen or a minus sign directly before a digit, after a space or at the start of the line, begins
  the word, as in `-5`.
- An invisible character never breaks a word, unless it stands for a space.
- `don't` and `don’t` are one word to him. With another style of apostrophe, as in `don´t`, it's a
  different word, and won't splice with them.
- A sentence ends at a `;`, a `…` or any mark that Unicode says ends one, such as `?`, `।` or `‼`.
  The stop after a title doesn't end it.
- Two or more single letters joined by full stops, as in `p.m.` and `U.S.A.`, keep their last stop,
  and it never ends the sentence. So `Home at 6 p.m. Don't wait.` is one sentence.

### What counts as shouting

These are only tested:

- A word with two or more capitals and no small letter is loud by itself. `OK` and `TV` aren't, and
  nor are `O.K.` and `T.V.`. Other initials, such as `BBC`, `U.S.A.` and `M&S`, are.
- What sticks goes by each word. One is loud enough to stick if it's loud by itself, or if it has no
  small letter, as with `I`, `TV` or `6`, and is beside one that is. So `At 6 PM` is a calm line, but
  he picks up `6 PM` at once.
- What frightens him goes by the whole line, leaving out `I`, `A`, `OK`, `TV`, `&` and any word with no
  letter in it, such as `£5` or `9:30`. It's shouting if most of the remaining words are loud by
  themselves, or any two in a row, even with the end of a sentence between them. `30°C`, `B`, `F***`,
  `a` and `ok` aren't left out and aren't loud, so `F*** OFF` isn't shouting.

### Saves and tabs

Every tab plays the same game. Listening at the door goes on by itself, even while you're in another
tab, so it never saves the game. It keeps a bookmark under "parrot.door", which says how many of a
scene's mutters are still to come, and the next move in any tab saves the others with the game.

It's proved that the page saves the game only after a move or starting over. It's also proved that the
mutters up to the bookmark count as overheard, once each and in order, and that a bookmark from
another day or scene counts for nothing.

These are only tested:

- Your game comes back after a reload. The page never saves it between presses, and so can't undo a
  move in another tab by itself.
- The bookmark moves on by one mutter at a time, and goes when its scene does.
- Saves from every earlier version load, as six samples show, with their words and reactions just as
  they were.
- A refused save is kept in the browser under "parrot.unread", even after "Start over". If there's no
  room for that copy, the refused save stays where it is, and the page says that it can't save.

A save is checked as it loads. The page starts a new game in its place, and says so, if it has:

- a word that's blank, has any kind of space in it, or isn't spelled like the key that he matches it by;
- a phrase with a word or a pair that's in none of its sentences, or a sentence that was said to an
  empty room;
- a remark or a mutter that he hasn't rehearsed, or a mutter with someone in the room;
- a remark that names a stranger, or anyone who isn't in its scene;
- more trust than a person can earn, or less than none;
- more than three favorites, the same one twice, or one that he hasn't rehearsed;
- an answer to no remark, a scolding that left no ban, or a remark that waits for an answer though
  it has had one or is from another scene;
- the tea towel on him in an empty room;
- a forgotten phrase that he never had, or that's a favorite, a mutter of this scene or a remark that
  waits for an answer.

### Screens and sound

These are only tested:

- On a phone that's held sideways, the room is beside the controls. From 667 by 375 to 932 by 430,
  with the keyboard closed, his remark, the retort, the answers and the line are in sight together.
- With high-contrast (forced) colors, earned points of trust are solid and the rest are rings.
- "Voice" reads his words aloud, if your device has a voice of its own. It breaks off when a scene
  ends, when he's covered and when the audience storms out. It's tested against fakes, and nobody has
  listened to it.

## Limits

- Only Mr, Mrs, Ms, Dr, Rev and St are titles, and a no-break space after a title's stop ends the
  sentence. So does another mark beside the stop, as in `Baker St., London`. But
  `I live on Baker St. Go away!` is one phrase.
- Any mark that the rules for words don't name still parts words, as `=` and brackets do. So do the
  marks in `F--k`, `s#!t`, `-£50`, `9–5` and `No. 10`.
- With no space in them, `No!No!` and `Mr.Grimsby` are each one word.
- An emoji isn't spoken, so he doesn't hear it. `I ❤ Gran!` teaches him `I Gran`. Nor does he hear
  a symbol that only looks like a letter, such as `™` or `Ⓐ`. Korean's blank letters are spaces.
- Sore spots are short lists of English words. In another language he still learns and splices, as
  long as it has spaces between its words.
- A right-to-left line with a Latin word in it is drawn out of order.
- A ban is on one exact phrase, and so is forgetting. A longer phrase or a splice that contains it can
  still be learned and said. To teach him a forgotten piece of a long outburst, say it by itself.
- A splice that he keeps to himself has no "Forget it" until it's heard, even if you type it. So a
  forgotten typo can come back in one.
- A reload, a change of scene and "Give me a line" each drop a half-typed line. But it survives "Start
  over" during the toast.
- The save keeps every sentence that he heard, even if its phrase is forgotten, so the browser's
  storage can fill at about 7,000 lines. The page then says so and plays on, but what's played after
  that is lost when the tab closes. There's no export.
- A browser has no lock on its storage. If you press something in each of two tabs within a few
  milliseconds, one press may undo the other with no warning, even "Start over".
- A save need only agree with itself. Someone who edits one can still add a whole sentence, a second
  copy of a phrase, a rehearsal, some trust or a better score, or a number so large that the page
  breaks until they start over.
- Held sideways, a splice of several enormous words can be too tall for the window, and lose its top.
  The transcript has all of it.

## The code

It's in site/src, with each file's tests and styles beside it. The layout for a phone that's held
sideways is all in site/sideways.css.

- **The rules** have no vars or views. In the order that a line passes through them, they're words,
  tone, attention, trust, memory, practice, choice, reactions, answers, training and clippings, and
  game ties them together. bookmarks says how far the player has listened at the door. words_spec and
  game_spec say what the claims mean.
- **The writing** is in people, scenes, script, narration and hints.
- **The state** is in house, which saves the game, in pacing, which shows its lines one by one, and in
  listening, which saves the bookmark.
- **The views** start at app, which has the claims about the page, and the drawings are in art/.
- **The tests** that span several files are named for what they check, such as old_saves and two_tabs.
  Those in random_play/ compare the game with plain records of the rules. The steps that tests share
  are in helpers.tests for the rules, and in playing.tests for the page. The scripts in test/ drive the
  built page in Chromium, for what a page test can't set up.

The game's claims cover each method of `Game`, even a new one. Any other code that the page runs as a
move is held to less, by `make_move` in house.stet. It can do no more to his trust, hearing and
rehearsals than one line, one cracker or one change of scene may, and can't make him perform when he
may not. The other rules, such as which remark he picks, aren't proved of it.

The page uses Stet's look, tabs, dialog, toasts, icons and data table. It leaves out the tooltips,
since a phone has no pointer to rest, and what they would say is written on the page.
