# Who Left the Queue

A detective puzzle, in one page of HTML and SVG. People drifted in and out of a queue all day, and each swears to having waited just once. One slipped away and came back with the prize.

1. **Ask.** Choose two people to learn whether they were ever there together.
2. **Sketch.** Drag the time bars to fit the answers, or use the arrow keys, with Shift to stretch. The scissors cut one person's bar in two.
3. **Trace rings.** A ring is a loop of four or more people who each met their two neighbors and nobody across it. They can't all have waited just once, so a ring clears everyone outside it.
4. **Accuse** the one person who is in every ring, and watch the day replay.

There are three queues, of 7, 8 and 10 people. Games are saved in the browser, and an address such as `?case=door-3` always deals the same case.

It's written in Stet, whose pages are experimental. It has only been tried in Chromium.

    stet run --watch                  # serves it at http://127.0.0.1:8080
    stet prove --thorough
    stet test --thorough --scripts    # some of the tests need Chromium
    stet release                      # writes the site to site/dist

## Choices where the brief is silent

- **A proof is made of rings.** An accusation is proved when, for each other person, the collected answers hold a ring that leaves that person out. Every pair in such a ring has to have been asked, and the player needn't have traced it. Answers that rule someone out in a subtler way don't count, and every case can be proved by rings alone.
- **There's one accusation.** The right name without a proof is a lucky guess, and earns nothing. A proof earns a star, keeping to par a second, and a sketch that fits every answer a third. A closed case can be started over, and keeps its best stars.
- **A hint counts as a question.** Asking a question again is free.
- **A stay doesn't include the minute at which it ends,** so bars that only touch didn't meet.

## What's proved

- Two people met exactly when their stays share a minute (timeline.stet).
- No unbroken waits fit a ring, whatever its length (rings.stet).
- In every case dealt, removing the culprit makes the meetings fit unbroken waits, and no waits fit after removing anyone else (mystery.stet). The dealer makes up days at random, and each is checked before it's dealt. The proof is that whatever passes the check is fair. That the dealer finds one is only tested.
- Every answer is true, is gained only by asking for it, and is never lost during an inquiry. An open case takes any valid question or accusation, and a closed one takes no more moves (inquiry.stet).
- An accusation is called proved only if rings in the collected answers clear everyone else, and then it's right in every case that could have given those answers. It's called wrong just when it names an innocent. That the search finds *all* the rings, so that no proof is overlooked, is only tested.
- Only real rings are pinned, and they never clear the culprit. There are no stars without a proof.
- The sketch's list of clashes has every answer that it gets wrong, and no others (sketch.stet).

## What's only tested

- The ring search is compared with trying every order. Dealt cases are checked again by a solver that knows nothing of rings (fitting.stet), which is also what tells the player that no unbroken waits can fit.
- Following the hints proves each of the first twelve cases of each queue, and in most of them asks no more questions than par.
- In the replay, two people stand together just if they said that they met.
- Everything on the page: asking, dragging, tracing, accusing, the stars, saving, two tabs at once, a tampered save, and a phone's width.

The case is dealt in the browser, so nothing stops a player who digs for the answer with developer tools.

## The code

It's all in site/src. Saved games and links hold only a case's name and the moves, so changing how dealer.stet or cast.stet draws its numbers changes every case.

| Part | Files |
|-|-|
| Rules, with no vars or views | timeline, answers, rings, mystery, inquiry, score, sketch, trail, fitting |
| Cases, hints and the replay's story | cases, dealer, cast, inspector, story |
| State | shelf (what's saved), game (the open case), desk and dragging (what's half done) |
| An open case | board, web, interview, tracing, sketchpad, evidence, lineup |
| A closed case | ending, verdict, replay, street |
| Shared views | app, masthead, casebook, help, chart, portrait, scenery |

It uses Stet's look, icons, dialog, toasts and tooltips. These parts were left:

- widgets/range_slider has two thumbs, but a bar also has to slide as a whole and share its track with a second bar.
- extra/sortable and extra/data_table are for ordering and tabulating rows, and the lanes are a chart.
- widgets/tabs switches panels, while Ask and Trace are two tools for the same one.
- widgets/shortcuts is for page-wide commands, and the only keys here are Escape and the arrows on a focused bar.
- avatar draws initials, and these people have faces.
