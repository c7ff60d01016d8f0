# Reviews

## 2027-01-07, at da2e246
One small bug, and four gaps for the owner to decide. I saw no lost score, no panic, no unfair rule
and no wrong refusal of a step. Keys come after closing the opening help. Spaces are only for
reading, and `⏎` is Enter.

### What I tried
- 200 whole games on the built program, 40 in each room, with wandering, undo, hints, bargains and
  trades back. A separate model, which takes each rule from its words on the screen, checked his
  place, the steps, the snacks, her list, each refusal and the final score.
- The ticket's cases on a terminal, windows from 0 by 0 to 500 by 200, pasted and odd keys, the
  largest and smallest seeds, and crossings of 10,000 steps.
- A scores file that's cut short, doubled, empty, another program's JSON, replaced during a game, a
  pipe, a folder, or reached through a link. No home folder, and six games that win at once.

### Bug: holding `w` down can freeze the game for a minute, even against Ctrl-C
With `--room 4 --seed 20`, play:

    k k 1k h k h h h 2h 3h h s 1
    k k 1k h k h h h 2h 3h h ⏎
    k h k h k k 1k k h h 3h 2h h ⏎
    k h k h k k 3l j l k h k h h ⏎
    k k j h k h k k 1k k h h 3h 2h h

Then hold `w` for three seconds (90 repeats), and press Ctrl-C.

- **Right answer:** she refuses, and the game takes the next key within about a second, which is the
  time that NOTES.md gives her. Nothing changes between the presses, and nor does her answer.
- **What it did:** it ended 59 s after the first `w`. With `w` held for two seconds, and then `m`,
  the list of rooms took 42 s. One `w` alone is answered in under a second, and nothing is lost. I
  saw it only at this refusal, which is one of her slowest.

### For the owner to decide
README.md names each of these gaps, so I don't count them as bugs.

1. **On Thursday, most hints that say to back up are needless.** With `--room 4 --seed 1` and no
   rules, `h 3k t` says "I can't see a way from here. Take back 1 step." From that very square,
   `1k k 2k j l k h k h h` saves Teddy. You allowed that the search may miss a way, but that was when
   Monday was the only room. After up to 24 random moves, in about 300 games in each room:

   | Room | Told to back up | Of those, had a way on |
   |-|-|-|
   | Monday | 319 | 0 |
   | Tuesday | 69 | 1 |
   | Wednesday | 173 | 46 |
   | Thursday | 332 | 199 |
   | Friday | 163 | 49 |

   One such hint sent him back 22 of his 25 steps. Is that good enough for rule 9 in NOTES.md?

2. **She can refuse a fair trade back, which costs him a snack in his score.** After the bug's five
   crossings, `w` gets "I can't find a way across with that rule: No swinging till you visit the
   chair." But `k h k k h j l k k k h h h h h h h h` then crosses, with no swing and no cushion.
   I got the README's count again: 6 wrong refusals on Thursday, out of the 34 that she made there.
   Should she refuse when her search has only given up?

3. **A rule that he bought off can come back in other words, given the others in force.** With
   `--room 5 --seed 223`, play:

       k l l j j l l 1l 2j 3l l ⏎
       k l l j j l k l j 1j 2j j ⏎
       k l l j 1h 2j j l l l l l l l l s 3
       k l l j 1h 2j j l l l l l l l l s 3
       k l l j 1h 2j j l l l l l l l l ⏎
       k l l 1l l h h j j h k l j j l k h j l l s 4
       k l l 1l l h h j j h k l j j l k h j l l

   His last cookie buys off "No riding once you've swung", and her next rule is "No riding once
   you've tossed". With her other three in force, those two stop exactly the same steps, by a search
   of every position. I found 3 such rules in about 1,500 games. Does rule 6 cover them?

4. **She also misses fair rules on Wednesday and Thursday, and as early as the third rescue.** The
   README's sample, played by her own routes, has neither. When each crossing begins with up to nine
   random moves, she missed one in 2 of 60 games on Monday, 9 on Tuesday, 1 on Wednesday, 3 on
   Thursday and 23 on Friday. You chose a quick sister so long as the README says how often she
   misses, so you may want these counts there too.

## 2027-01-07, second review, at 64958b8
Two small bugs. I saw no lost score and no panic. The code hasn't changed since the review above, so
its bug and its four gaps are still open. Keys are written as they are there.

### What I tried
- Whether a hint changes her answer to `w`, after each choice of one or two bargains at each rescue,
  in up to 300 games on Thursday, and up to 100 each on Wednesday and Friday.
- That a game without `w` plays as it did before the ticket. In 40 whole games, 8 in each room, this
  build and that of fcca79e showed the same place, rules, counts and words after each of 11,000 keys.
- Her speed when he's lost: about 5,000 hints after roaming for up to 300 steps, and 1,680 rescues
  by roundabout routes, on Tuesday to Friday. None took over a second.
- Terminals with 16 colors or none, Ctrl-Z with a resize before `fg`, signals, a terminal that's
  closed, piped input and output, the mouse, and Ctrl-C right behind the winning key.
- Odd names for the home folder and `--scores`, links that dangle or loop, and files of scores with
  an unknown field or room, a room given twice, or a number out of range. A write that's cut short,
  and an unsaved best that's then saved by a win in another room. As root, I couldn't be denied a file.

### Bug 1: a hint can make her refuse a trade back that she would have made
With `--room 4 --seed 29`, play:

    l h k k 1k h k h h h 2h 3h h ⏎
    l h k h k h k k 1k k h h 3h 2h h ⏎
    l h k h k h k h l k 1k k h h 3h 2h h ⏎
    k h k k h j h j l k k h 1k 3k 2h h ⏎
    l h k h k k h j l k k k h h h h h h h h ⏎
    l 2k h h k k h j l k k k h h h h h h h h ⏎
    l 2k k j h h k k h j l k k k h h h h h h h h ⏎
    s 5 s 3 t w

- **Right answer:** "Fine, here's your juice box", and two snacks, which is what the same keys get
  without the `t`. By rule 7 in NOTES.md, a hint changes only the count of hints. README.md calls it
  proved that a hint "changes nothing else, except the way that later hints follow". And there is a
  way, since she had all of these rules in force together before the two bargains, and made none since.
- **What it did:** "No trade. I can't find a way across with that rule: No swinging once you've
  scooted." `r w` is refused too. This crossing obeys that rule and the rest, and wins with 1 snack
  left in place of 2:

      l 2k k j h h k k h j l k l k h k h k j h j h k h k h 3h 1h h

I saw it in 13 Thursday games, always with two bargains after the sixth or seventh rescue. It differs
from gap 2 above in that the hint decides her answer. That also works the other way round. After the
five crossings of the first review's bug, `⏎ k h k k h j l k k k h h h h h h h w` is refused one hop
from the stairs, and `t w` then trades back.

### Bug 2: with 16 colors, the rug is drawn red on red
Run `TERM=xterm tmp/main` with `COLORTERM` unset, and close the help. `TERM=linux` and `TERM=screen`
do the same.

- **Right answer:** the rug stands out from the floor, as it does with 256 colors and with `NO_COLOR`.
  It stops the stool, and she makes rules about it, such as "No tossing onto the rug". README.md asks
  only for a terminal of 80 by 24.
- **What it did:** it drew the rug's `░` and `·` in red on the floor's own red (`ESC[0;31;41m`), so
  they can't be seen. The only sign of the rug is that its squares have no dots or bubbles.
