# Notes

## Open questions
None.

## What must always hold
These hold in each of the five rooms.

1. There's always a way from the sofa to the stairs that obeys all of her rules together.
2. Each new rule forbids something that I did on the crossing I just made.
3. She goes after the trick that I relied on most, unless she can't find a fair rule against it that
   my bargains allow. She then tries my next favorite, and so on. If there's still none, I get a round
   with no new rule, and that isn't a win.
4. A refused step names exactly the rules that it breaks, and costs me nothing. A possible step that
   breaks no rule is never refused.
5. I never end up in the lava, and never get away with breaking a rule.
6. One snack buys off exactly the rule that I chose. Unless I ask to trade it back, that rule never
   comes back, in the same words, in other words or in a stricter form. Whether a rule is another in
   other words is judged for the two rules alone in that room, whatever others are in force.
7. Undo and restart change only the crossing in progress, and a bargain only the rules and the snacks.
   A hint changes only the count of hints and what later hints say, so it never changes anything that
   she decides. An animal that's safe stays safe, until I start a new game.
8. Each rule forbids just what its words say.
9. Following the hints always gets me to the stairs, without breaking a rule. A hint gives a step if
   a way goes on, and otherwise sends me back only to the nearest step that has one, unless its search
   gives up. After up to 24 random moves, fewer than 1 in 20 hints to back up are wrong.
10. Nothing in my game changes while the window is too small to show it.
11. A room's best is a game that I really won in that room, and only a better one replaces it.
12. A saved best is never lost, even if the program is killed while saving, or two games are open.
13. Trading back returns exactly one snack, and exactly the rule that it bought, at most once in a
    game. Nothing else changes, and a refusal changes nothing. She refuses if she finds no way
    across with that rule, or if this crossing has broken it, and the owner wants both of those. But
    she never refuses for want of a way if she has made no new rule since my latest bargain, or if
    there's a way that needs no cushion.
14. Whichever key I hold, the game takes my next one within about two seconds of my letting go. Keys
    that I type ahead all count, in order.

## Other rules
### Crossing
- The props and cushions go back to their places after each rescue, and the rules' counts start again.
- A cushion can't be picked up again during a crossing. It stops the basket, and blocks the door if
  it lies where the door would come to rest.
- His steps are those of this game's finished crossings, plus the one in progress. Steps that were
  undone, restarted, refused or impossible don't count.
- A hint that says to back up counts as one hint.

### Her rules
- Reliance is the number of squares crossed by a trick: one for a toss or a scoot, two for a swing,
  and a ride's whole length. A tie goes to the trick that was used later. Undone steps don't count.
- A rule about colors counts as being against a trick if it forbids a toss, for tossing, or a hop on
  or off that trick's prop.
- She prefers a kind of rule that isn't in force yet, and one that makes the crossing only a little
  longer. She bans a trick outright only if nothing else against it is fair. Other rules may still
  put it out of reach, as "No tossing onto the rug" does Monday's basket. Bests never affect her rules.
- Where several rules are the same in other words, she knows just one of them in that room. So on
  Tuesday she may say "No swinging at all", but never "No swinging to the left".
- A rule about a place counts only the square where the trick ends. "By the cat" includes diagonals.
- "The same way twice running" means on two steps in a row, so a hop in between clears it.
- Moving along one piece of furniture, or staying on a prop, isn't going to another thing of its color.
- Her rule, her answer to w and a hint should each come within about a second, in every room, and even
  after hundreds of steps. So the searches give up, and she drops a rule that her search gave up on.
  The owner prefers that to a slow sister, so long as README.md says how often she misses a fair rule.

### The keys and the screen
- If a step breaks several rules, she quotes the first, gives the others' numbers, and all are lit up.
  A rule that's traded back is lit up until the next key.
- He can bargain at any point in a crossing. The later rules are then renumbered.
- After any rescue but the last, s acts as Enter and then s, and w as Enter and then w, even if she
  refuses. Anywhere else outside a crossing, w is like any key that has no use there.
- m lists the rooms during a crossing, or after a rescue or a win. While he's aiming a cushion or
  choosing a rule, it only calls that off, as other keys do.
- A room's number starts a new game there, even if it's the room that he's in. If an animal is safe
  in an unfinished game, she asks first, and only the same number again confirms. After the help, or
  a q that he takes back, the list is as he left it. Any other key closes it.
- Esc counts even if another key comes right behind it. So Alt with a key acts as Esc, then that key.
- With 16 colors the rug is red on black, to stand out from the floor.
- The screen names the day.

### The file of scores
- The file is read afresh for each list and each win. A missing one means no bests yet, and no folder
  is made for it.
- An empty file, a pipe, a device or a folder doesn't hold scores. With one of those, or with no home
  folder and no --scores, both the list and the ending say that scores aren't being saved.
- A save waits for any other game's to finish.
- If saving fails, the win stands, and the ending says that it wasn't saved. That best still counts
  until he quits, and is saved with his next win if it can be.
