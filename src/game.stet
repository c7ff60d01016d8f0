// One game: the crossing in progress, the rules so far, and the animals that are safe.
import random { Rng }
import ./hints { Hint, Hints, Place, is_as_good, is_as_good_as_searching, leads_along }
import ./room { Room }
import ./route { end_of, is_crossing, is_possible, obeys }
import ./rules { Rule }
import ./scene { Hitch, Move, Scene, Step, Trick }
import ./scores { Score }
import ./search
import ./sister

pub const animals: [Str; 8] = [
  "Teddy",
  "Bunny",
  "Mr. Moose",
  "Octavia",
  "Pickle the Pig",
  "Sir Penguin",
  "One-Eyed Lion",
  "Big Whale",
]

pub const snacks: [Str; 3] = ["cheese stick", "juice box", "last cookie"]

pub type Game {
  pub readonly room: Room,
  pub readonly rules: List<Rule> = [],
  pub readonly bought_off: List<Rule> = [],  // One for each snack that she holds.
  pub readonly has_traded_back: Bool = false,
  pub readonly route: List<Step> = [],
  pub readonly rescued: Size = 0,
  pub readonly hints: Hints,
  earlier_steps: Size = 0,  // Those of the crossings that he has finished.
  way: List<Step>,          // The way across that she knows.
  rng: Rng,

  // Her latest search for a way to trade back.
  last_search: search.Memory = search.Memory.new(),
}
  // There's always a way across that obeys all of the rules together.
  claim is_crossing(@room, @way, @rules) and is_crossing(@room, @hints.way, @rules)

  // He never gets away with an impossible step, or with breaking a rule.
  claim is_possible(@room, @route) and obeys(@route, @rules)

  // A rule that's bargained away isn't in force, and he can't spend snacks that he hasn't got.
  claim every rule in @rules {
    not @bought_off.has(rule) and @rules.count(other => other == rule) == 1
  }
  claim every rule in @bought_off { @bought_off.count(other => other == rule) == 1 }
  claim @bought_off.size <= snacks.size

  // The latest bargain may be traded back, once in a game. Otherwise every bargain stands, and no
  // stricter form of its rule is added, though one that was already in force may stay.
  claim every method {
    if old @has_traded_back { @has_traded_back }
  }
  claim every method {
    if @has_traded_back and not old @has_traded_back {
      is_traded_back(old @rules, old @bought_off, @rules, @bought_off)
    } else {
      (old @bought_off).is_prefix_of(@bought_off) and every rule in @rules {
        (old @rules).has(rule) or not @bought_off.any(bought => rule.takes_back(bought))
      }
    }
  }

  // The way across that she knows stands until a rule is added. So if she has made none since a
  // bargain, it still obeys the rule that he bought off, and she can't refuse for want of a way.
  claim every method {
    if @rules.size <= old @rules.size { @way == old @way }
  }

  // A game stays in its room.
  claim every method { old @room == @room }

  // An animal that's safe stays safe.
  claim every method { old @rescued <= @rescued }

  // There's at most one rule for each rescue, and none for the last.
  claim @rescued <= animals.size
    and @rules.size + @bought_off.size <= min(@rescued, animals.size - 1)

// `breaks` has the positions of the rules that the step would break.
pub type Outcome = moved | blocked(Hitch) | breaks(Step, List<Size>)

// What the sister says after a rescue.
pub type Verdict = new_rule(Rule, target: Trick) | stumped | beaten

// Why she won't trade back. `broken` holds how many steps he'd have to take back first.
pub type Objection = only_once | holds_no_snack | no_way | broken(Size)

// Whether just the latest rule that was bought off has gone back in force, at the end of her list.
pub spec fn is_traded_back(
  old_rules: [Rule],
  old_bought_off: [Rule],
  new_rules: [Rule],
  new_bought_off: [Rule],
) -> Bool {
  old_bought_off.last() is some(rule)
    and new_rules == old_rules + [rule]
    and new_bought_off == old_bought_off[..old_bought_off.size - 1]
}

// Whether nothing has happened yet.
pub spec fn Game.is_fresh(self) -> Bool {
  @rules.is_empty()
    and @bought_off.is_empty()
    and not @has_traded_back
    and @route.is_empty()
    and @rescued == 0
    and @hints.count == 0
    and @steps() == 0
}

spec fn Game.is_same_but_for_hints(self, other: Game) -> Bool {
  identical(self, Game { ..other, hints: @hints })
}

pub spec fn Game.is_same_but_for_last_search(self, other: Game) -> Bool {
  identical(self, Game { ..other, last_search: @last_search })
}

pub fn Game.new(seed: Int, room: Room = :monday) -> Game {
  claim result.is_fresh() and result.room == room

  way = search.quick(room, []) else panic("the room can't be crossed")
  Game { room, way, hints: Hints.new(way), rng: random.new(seed) }
}

// A new game, whose seed follows from this one's.
pub fn Game.rematch(edit self, room: Room) -> Game {
  claim result.is_fresh() and result.room == room

  Game.new(@rng.below(Int.max_value()), room)
}

pub fn Game.scene(self) -> Scene {
  // He's never in the lava.
  claim result.underfoot() is not none

  end_of(@room, @route)
}

pub fn Game.is_won(self) -> Bool { @rescued >= animals.size }

// Whether he'd give up an animal that's safe, if he left this game now.
pub fn Game.has_much_to_lose(self) -> Bool { @rescued > 0 and not @is_won() }

// His steps so far, in the finished crossings and the one in progress.
pub fn Game.steps(self) -> Int { @earlier_steps + @route.size }

pub spec fn names_exactly(named: [Size], in_force: [Rule], step: Step) -> Bool {
  (every at in named { at < in_force.size and in_force[at].forbids(step) })
    and every at in 0..in_force.size {
      if in_force[at].forbids(step) { named.has(at) }
    }
}

pub fn Game.play(edit self, move: Move) -> Outcome {
  // A possible step is refused only for rules that it breaks, and all of those are named.
  claim match end_of(@room, old @route).attempt(move) {
    :blocked(hitch) => result == :blocked(hitch)
    :made(step) => if @rules.any(rule => rule.forbids(step)) {
      result is :breaks(refused, named) and refused == step and names_exactly(named, @rules, step)
    } else {
      result == :moved and @route == old @route + [step]
    }
  }

  // A refusal costs nothing.
  claim if result != :moved { @route == old @route }
  claim identical(self, Game { ..old self, route: @route })

  step = match @scene().attempt(move) {
    :made(made) => made
    :blocked(hitch) => return :blocked(hitch)
  }

  broken = rules.broken_by(@rules, step)
  if not broken.is_empty() { return :breaks(step, broken) }
  @route.push(step)
  :moved
}

// Returns false if there's no step to take back.
pub fn Game.undo(edit self) -> Bool {
  // It takes back the last step, and changes nothing else.
  claim result == not (old @route).is_empty()
  claim @route == (old @route)[..max((old @route).size - 1, 0)]
  claim identical(self, Game { ..old self, route: @route })

  @route.pop() is not none
}

pub fn Game.restart_crossing(edit self) {
  // It puts him back on the sofa, and changes nothing else.
  claim @route.is_empty() and identical(self, Game { ..old self, route: @route })

  @route.clear()
}

pub fn Game.hint(edit self) -> Hint {
  require not @scene().has_arrived()

  // It leads him along a way across, or back onto it. So its step can be made, and breaks no rule.
  claim leads_along(result, @route, @hints.way)
  claim if result is :next(step) {
    end_of(@room, @route).attempt(step.move) == :made(step)
      and not @rules.any(rule => rule.forbids(step))
  }

  // That way is as good as the last hint's, so following them can't lead him in circles.
  claim is_as_good(@hints.way, old @hints.way, @route)

  // It's as good as the searches can find, and they don't run again if he asks again from there.
  spec here = Place { room: old @room, rules: old @rules, route: old @route }
  claim @hints.last_asked_at == here
  claim if old @hints.last_asked_at == here {
    @hints.way == old @hints.way and search.explore never called
  } else {
    is_as_good_as_searching(@hints.way, old @hints.way, here)
  }

  // It's counted, and changes nothing but the hints.
  claim @hints.count == old @hints.count + 1 and @is_same_but_for_hints(old self)

  @hints.ask(@room, @rules, @route)
}

pub fn Game.snacks_left(self) -> Int {
  // He starts with three, and each rule that he buys off costs one.
  claim result == 3 - @bought_off.size

  snacks.size - @bought_off.size
}

pub fn Game.score(self) -> Score {
  require @is_won()
  claim result.hints == @hints.count
    and result.steps == @steps()
    and result.snacks_left == 3 - @bought_off.size

  Score { hints: @hints.count, steps: @steps(), snacks_left: @snacks_left() }
}

// Gives up a snack to be rid of the rule at this position. Returns false if there's no snack, or no
// such rule.
pub fn Game.bargain(edit self, at: Size) -> Bool {
  claim result == (old @snacks_left() > 0 and at < old @rules.size)

  // It costs one snack, removes that rule, and changes nothing else.
  claim if result {
    @rules == (old @rules)[..at] + (old @rules)[at + 1..]
      and @bought_off == old @bought_off + [(old @rules)[at]]
      and identical(self, Game { ..old self, rules: @rules, bought_off: @bought_off })
  } else {
    identical(self, old self)
  }

  // The way that she knows obeys the rule that he has just bought off.
  claim if result { obeys(@way, [(old @rules)[at]]) }

  if @snacks_left() == 0 or at >= @rules.size { return false }
  @bought_off.push(@rules.remove(at))
  true
}

// Whether this is a true reason not to trade back.
pub spec fn Game.justifies(self, objection: Objection) -> Bool {
  match objection {
    :only_once => @has_traded_back
    :holds_no_snack => @bought_off.is_empty()
    :no_way => @bought_off.last() is some(rule)
      and not obeys(@way, [rule])
      and search.careful(@room, @rules + [rule]) is none
    // Taking back that many steps leaves none that the rule forbids, and no fewer would.
    :broken(count) => @bought_off.last() is some(rule)
      and 1 <= count <= @route.size
      and rule.forbids(@route[@route.size - count])
      and every step in @route[..@route.size - count] { not rule.forbids(step) }
  }
}

// Returns the snack of his latest bargain, and puts its rule back in force, or says why not.
pub fn Game.trade_back(edit self) -> Objection? {
  // It returns one snack and the rule that it bought, and changes nothing else but what's kept
  // from the searches.
  claim if result is none {
    is_traded_back(old @rules, old @bought_off, @rules, @bought_off)
      and @snacks_left() == old @snacks_left() + 1
      and not old @has_traded_back
      and @hints.count == old @hints.count
      and identical(self, Game {
        ..old self,
        rules: @rules,
        bought_off: @bought_off,
        has_traded_back: true,
        way: @way,
        hints: @hints,
        last_search: @last_search,
      })
  }

  // She refuses only for a reason that's true, and that costs him nothing.
  claim if result is some(objection) {
    (old self).justifies(objection) and @is_same_but_for_last_search(old self)
  }

  if @has_traded_back { return :only_once }
  rule = @bought_off.last() else return :holds_no_snack

  // Her later rules were made without this one, and so were his steps since the bargain.
  way = @careful_way_with(rule) else return :no_way
  if @route.find_where(step => rule.forbids(step)) is some(at) { return :broken(@route.size - at) }

  @rules.push(rule)
  @bought_off.truncate(@bought_off.size - 1)
  @has_traded_back = true
  if not obeys(@hints.way, [rule]) { @hints.switch_to(way) }
  @way = way
  none
}

// A crossing that obeys this rule as well as those in force.
fn Game.careful_way_with(edit self, rule: Rule) -> List<Step>? {
  claim if result is some(way) { sister.is_fair(@room, rule, @rules, way) }

  if obeys(@way, [rule]) { return @way }
  @last_search.careful(@room, @rules + [rule])
}

spec fn is_spared(trick: Trick, taken: List<Step>, verdict: Verdict) -> Bool {
  match verdict {
    :new_rule(_, target) => sister.reliance(taken, trick) > sister.reliance(taken, target)
    :stumped => sister.reliance(taken, trick) > 0
    :beaten => false
  }
}

// Leaves the animal on the stairs, and puts everything back for the next crossing.
pub fn Game.rescue(edit self) -> Verdict {
  require @scene().has_arrived(), not @is_won()

  // A new rule forbids something in the route just taken, and joins those that were there.
  claim if result is :new_rule(rule, _) {
    (old @route).any(step => rule.forbids(step)) and @rules == old @rules + [rule]
  } else {
    @rules == old @rules
  }

  // She spares a trick that he relied on more than her target, or is stumped, only if the quick
  // search finds no fair rule against it.
  claim every trick: Trick {
    if is_spared(trick, old @route, result) {
      sister.cannot_stop(@room, trick, old @route, old @rules, rules.left_after(@room, @bought_off))
    }
  }

  claim if result is :new_rule(rule, target) { sister.is_against(rule, target, old @route) }

  claim @rescued == old @rescued + 1 and @bought_off == old @bought_off and @route.is_empty()
  claim @hints.count == old @hints.count and (result is :beaten) == (@rescued == 8)
  claim @has_traded_back == old @has_traded_back

  // The steps of this crossing still count, and only once.
  claim @steps() == old @steps()

  taken = replace(edit @route, [])
  @earlier_steps += taken.size
  @rescued += 1
  if @is_won() { return :beaten }
  ruling = sister.study(@room, taken, @rules, rules.left_after(@room, @bought_off), edit @rng)
    else return :stumped
  @rules.push(ruling.rule)
  @hints.switch_to(ruling.way)
  @way = ruling.way
  :new_rule(ruling.rule, ruling.target)
}

// Nothing calls these two. They prove that whatever hints he has had, she decides the same, and
// leaves the game the same. Her other decisions follow from just the rules, the snacks and the
// route.
pub fn hints_never_sway_a_trade_back(take one: Game, take other: Game) -> ProofOnly<Bool> {
  proved require one.is_same_but_for_hints(other)
  claim result

  answers = (one.trade_back(), other.trade_back())
  proof_only(answers.0 == answers.1 and one.is_same_but_for_hints(other))
}

pub fn hints_never_sway_a_rule(take one: Game, take other: Game) -> ProofOnly<Bool> {
  proved require one.is_same_but_for_hints(other), one.scene().has_arrived(), not one.is_won()
  claim result

  verdicts = (one.rescue(), other.rescue())
  proof_only(verdicts.0 == verdicts.1 and one.is_same_but_for_hints(other))
}
