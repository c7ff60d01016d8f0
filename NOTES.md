# Notes

## Open questions
None.

## What must always hold
These hold in each of the five rooms.

1. There's always a way from the sofa to the stairs that obeys all of her rules together.
2. Each new rule forbids something that I did on the crossing I just made.
3. She goes after the trick that I relied on most, unless she can't find a fair rule against it
   that my bargains allow.
4. A refused step names exactly the rules that it breaks, and costs me nothing. A possible step that
   breaks no rule is never refused.
5. I never end up in the lava, and never get away with breaking a rule.
6. One snack buys off exactly the rule that I chose. Unless I ask to trade it back, that rule never
   comes back, in the same words, in other words or in a stricter form. Whether a rule is another in other
   words is judged for the two rules alone in that room, whatever others are in force.
7. Undo and restart change only the crossing in progress, a hint only the count of hints and what
   later hints say, and a bargain or a trade back only the rules and the snacks. An animal that's
   safe stays safe, until I start a new game.
8. Each rule forbids just what its words say.
9. Following the hints always gets me to the stairs, without breaking a rule. A hint gives a step if
   a way goes on, and otherwise sends me back only to the nearest step that has one, unless its search
   gives up. After up to 24 random moves, fewer than 1 in 20 hints to back up are wrong.
10. Nothing in my game changes while the window is too small to show it.
11. A room's best is a game that I really won in that room, and only a better one replaces it.
12. A saved best is never lost, even if the program is killed while saving, or two games are open.
13. Trading back returns exactly one snack, and exactly the rule that it bought, at most once in a game.
14. A game in which I never press w plays as if there were no such key.
15. A hint never changes a rule, a trade back or anything else that she decides.
16. If she has made no new rule since my latest bargain, she never refuses to trade it back for want
    of a way. Nor does she if there's a way that needs no cushion.
17. Whichever key I hold, the game takes my next one within about two seconds of my letting go. Keys
    that I type ahead all count, in order.

## Other rules
- If no rule against his favorite trick leaves a way across, she tries his next favorite, and so on.
  If there's still none, he gets a round with no new rule, and that isn't a win.
- The eighth animal wins the game, and she announces no rule after it.
- Reliance is the number of squares crossed by a trick: one for a toss or a scoot, two for a swing,
  and a ride's whole length. A tie goes to the trick that was used later. Undone steps don't count.
- A rule about colors counts as being against a trick if it forbids a toss, for tossing, or a hop on
  or off that trick's prop.
- She prefers a kind of rule that isn't in force yet, and one that makes the crossing only a little
  longer. She bans a trick outright only if nothing else against it is fair. Other rules may still
  put it out of reach, as "No tossing onto the rug" does Monday's basket.
- The search gives up after 50,000 positions, and the rule that it was trying is then dropped. That
  keeps her quick, and she may now and then miss a fair rule. The owner prefers that, so long as the
  README says how often she misses.
- Where several rules are the same in other words, she knows just one of them in that room. So on
  Tuesday she may say "No swinging at all", but never "No swinging to the left".
- Her rule should come within about a second, in every room.
- The props and cushions go back to their places after each rescue, and the rules' counts start again.
- A cushion can't be picked up again during a crossing. It stops the basket, and blocks the door if
  it lies where the door would come to rest.
- The rug is lava too, and the stool can't go on it.
- A rule about a place counts only the square where the trick ends. "By the cat" includes diagonals.
- "The same way twice running" means on two steps in a row, so a hop in between clears it.
- Moving along one piece of furniture, or staying on a prop, isn't going to another thing of its color.
- If a step breaks several rules, she quotes the first, gives the others' numbers, and all are lit up.
- He can bargain at any point in a crossing. The later rules are then renumbered. After any rescue
  but the last, s acts as Enter and then s.
- w trades back his latest bargain during a crossing. After any rescue but the last, it acts as Enter
  and then w, even if she refuses. Anywhere else it's like any key that has no use there.
- The rule that's traded back goes last in her list, and is lit up until the next key. It's then as if
  he had never bought it off, so it returns even if it's stricter than one that he bought off earlier.
- When she won't trade back, nothing changes, and he keeps his chance. She gives the first reason that
  applies: she has done it already, she holds no snack, she finds no way across with that rule, or
  this crossing has broken it. The owner wants both of the last two.
- Before she refuses for want of a way, she searches more carefully than for a new rule. She tries
  every way that needs no cushion, and gives up on the others after 600,000 positions, so she
  answers within about a second. Any way from the sofa will do, so trading back can leave him at a
  dead end.
- Hints are free, but the ending counts them. One that says to back up counts as one, and should
  come within about a second, even after hundreds of steps. So its search gives up after 600,000
  positions in all, and he may then be sent back too far.
- Esc counts even if another key comes right behind it. So Alt with a key acts as Esc, then that key.
- An unfinished game isn't saved. Once an animal is safe, q asks before it quits.
- With 16 colors the rug is red on black, to stand out from the floor. Nothing is drawn in the color
  of its own background.
- The screen names the day, and neighbors' labels never run together.
- His steps are those of this game's finished crossings, plus the one in progress. Steps that were
  undone, restarted, refused or impossible don't count.
- m lists the rooms during a crossing, or after a rescue or a win. While he's aiming a cushion or
  choosing a rule, it only calls that off, as other keys do.
- A room's number starts a new game there, even if it's the room that he's in. If an animal is safe
  in an unfinished game, she asks first, and only the same number again confirms. After the help, or
  a q that he takes back, the list is as he left it. Any other key closes it.
- Fewer hints is a better score, then fewer steps, then more snacks left. A tie keeps the old best.
  Bests never affect her rules.
- A best is saved as soon as the eighth animal is safe, and only a win writes to the file. The file
  is read afresh for each list and each win. A missing one means no bests yet.
- A file that can't be read, or doesn't hold scores, is left untouched, and the list and the ending
  say that scores aren't being saved. An empty file doesn't hold scores.
- A save waits for any other game's to finish. A pipe, a device or a folder isn't a file of scores,
  and with no home folder and no --scores, they aren't saved either. No folder is made for the file.
- If saving fails, the win stands, and the ending says that it wasn't saved. That best still counts
  until he quits, and is saved with his next win if it can be.
