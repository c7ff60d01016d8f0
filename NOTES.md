# Notes

## Open questions
- "He may bargain away one of them by giving up a snack" could mean once in a game. It's taken to
  mean one rule for each snack, and he has three snacks.
- The spec doesn't say what happens if no rule against his favorite trick leaves a way across. She
  then tries his next favorite, and so on. If there's still none, he gets a round with no new rule.
- The spec gives no ending. The game is won when eight animals are safe, and she announces no rule
  after the last of them, since there's no crossing left for it to govern.

## What must always hold
1. There's always a way from the sofa to the stairs that obeys all of her rules together.
2. Each new rule forbids something that I did on the crossing I just made.
3. She goes after the trick that I relied on most, unless she can't find a fair rule against it.
4. A refused step names exactly the rules that it breaks, and costs me nothing. A possible step that
   breaks no rule is never refused.
5. I never end up in the lava, and never get away with breaking a rule.
6. One snack buys off exactly the rule that I chose, and that rule never comes back.
