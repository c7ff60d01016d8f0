// What the boy is able to do, whether or not his sister allows it.
import ./room { Color, Direction, Furniture, Obstacle, Places, Room, Spot, Tile }

pub table Trick | plural: Str | doing: Str | done: Str {
  toss          | "tosses"    | "tossing"  | "tossed"
  scoot         | "scoots"    | "scooting" | "scooted"
  swing         | "swings"    | "swinging" | "swung"
  ride          | "rides"     | "riding"   | "ridden"
}

// `go` hops onto whatever is next to him. If there's only lava, it moves what he's standing on.
// `toss` throws the cushion of that color onto the next square, and hops after it.
pub type Move = go(Direction) | toss(Color, Direction)

pub fn Move.direction(self) -> Direction {
  match self {
    :go(direction) | :toss(_, direction) => direction
  }
}

// Something to stand on. There's one cushion of each color.
pub type Perch = furniture(Furniture) | cushion(Color) | stool | basket | door

pub fn Perch.color(self) -> Color? {
  match self {
    :furniture(furniture) => furniture.color
    :cushion(color) => color
    :stool => :blue
    :basket => :green
    :door => :yellow
  }
}

// The door turns about its post, a quarter turn at a time, and he hangs from its handle.
// Its panel is one square from the post in this direction, and its handle is two.
pub table Door | direction: Direction {
  left         | :left
  middle       | :down
  right        | :right
}

pub fn Door.panel(self, room: Room) -> Spot { room.places().doorpost.next(@direction) }

pub fn Door.handle(self, room: Room) -> Spot { handles[Int(room) * 3 + Int(self)] }

const handles: List<Spot> =
  Room.all.flat_map(room => Door.all.map(door => door.panel(room).next(door.direction)))

table swung(door: Door, direction: Direction) -> Door? {
  :left   | :right => :middle
  :middle | :right => :right
  :middle | :left  => :left
  :right  | :left  => :middle
  _       | _      => none
}

// What his sister remembers of the crossing so far.
pub data Past {
  uses: [Size; 4] = [0; 4],          // By trick.
  stood_on: [Bool; 7] = [false; 7],  // By furniture.
  last: (Trick, Direction)? = none,  // This is none after a plain hop.
}

// The room, and everything in it that changes during a crossing. It's all put back for the next
// one.
pub data Scene {
  room: Room,
  boy: Spot,
  stool: Spot,
  basket: Spot,
  door: Door,
  cushions: [Spot?; 3] = [none; 3],  // By color. He's carrying those that have no spot.
  past: Past = Past {},
}

pub fn Scene.start(room: Room) -> Scene {
  Places { boy, stool, basket, handle, .. } = room.places()
  Scene {
    room,
    boy,
    stool,
    basket,
    door: if handle == Door.left.handle(room) { :left } else { :right },
  }
}

// A move that was made. `trick` is none for a plain hop.
pub data Step { before: Scene, move: Move, trick: Trick?, after: Scene }

// Why a move can't be made.
pub type Hitch = lava | obstacle(Obstacle) | in_the_way | rug | hinge | already_tossed | arrived

pub type Attempt = made(Step) | blocked(Hitch)

pub fn Scene.perch_at(self, spot: Spot) -> Perch? {
  if spot == @stool { return :stool }
  if spot == @basket { return :basket }
  if spot == @door.handle(@room) { return :door }
  if @room.tile(spot) is :furniture(furniture) { return :furniture(furniture) }
  if @cushion(:blue) == spot { return :cushion(:blue) }
  if @cushion(:green) == spot { return :cushion(:green) }
  if @cushion(:yellow) == spot { return :cushion(:yellow) }
  none
}

pub fn Scene.cushion(self, color: Color) -> Spot? { @cushions[Int(color)] }

pub fn Scene.underfoot(self) -> Perch? { @perch_at(@boy) }

pub fn Scene.has_arrived(self) -> Bool { @room.tile(@boy) == :furniture(:stairs) }

// Returns what stops a thing from being put on this square, or none if it's open lava.
fn Scene.hitch_at(self, spot: Spot) -> Hitch? {
  if @room.tile(spot) is :obstacle(obstacle) { return :obstacle(obstacle) }
  if spot == @door.panel(@room) or @perch_at(spot) is not none { :in_the_way } else { none }
}

pub fn Scene.attempt(self, move: Move) -> Attempt {
  claim if result is :made(step) { step.before == self and step.move == move }

  // No move leaves him in the lava, or in another room.
  claim if result is :made(step) {
    step.after.underfoot() is not none and step.after.room == @room
  }

  // A step counts as a trick just when it moves that trick's prop, so she can't miss one.
  claim if result is :made(step) {
    (step.trick == Trick.toss) == (step.after.cushions != @cushions)
      and (step.trick == Trick.scoot) == (step.after.stool != @stool)
      and (step.trick == Trick.swing) == (step.after.door != @door)
      and (step.trick == Trick.ride) == (step.after.basket != @basket)
  }

  // Only a swing or a ride takes him further than the next square.
  claim if result is :made(step) and step.trick is not some(:swing | :ride) {
    step.after.boy == @boy.next(move.direction())
  }

  if @has_arrived() { return :blocked(:arrived) }
  (trick, moved) = @outcome(move) catch hitch { return :blocked(hitch) }
  after = Scene { ..moved, past: @past.noting(trick, move.direction(), @room.tile(moved.boy)) }
  :made(Step { before: self, move, trick, after })
}

fn Past.noting(self, trick: Trick?, direction: Direction, landing: Tile) -> Past {
  var past = Past { ..self, last: trick.map(used => (used, direction)) }
  if trick is some(used) { past.uses[Int(used)] += 1 }
  if landing is :furniture(furniture) { past.stood_on[Int(furniture)] = true }
  past
}

fn Scene.outcome(self, move: Move) -> (Trick?, Scene) {
  direction = move.direction()
  target = @boy.next(direction)
  if move is :toss(color, _) { return (:toss, @after_toss(color, target)) }
  if @perch_at(target) is not none { return (none, Scene { ..self, boy: target }) }

  match @underfoot() {
    some(:stool) => (:scoot, @after_scoot(target))
    some(:basket) => (:ride, @after_ride(direction))
    some(:door) => (:swing, @after_swing(direction))
    else => fail (@hitch_at(target) else Hitch.lava)
  }
}

fn Scene.after_toss(self, color: Color, target: Spot) -> Scene {
  if @cushion(color) is not none { fail Hitch.already_tossed }
  if @hitch_at(target) is some(hitch) { fail hitch }
  var after = Scene { ..self, boy: target }
  after.cushions[Int(color)] = target
  after
}

fn Scene.after_scoot(self, target: Spot) -> Scene {
  if @hitch_at(target) is some(hitch) { fail hitch }
  if @room.tile(target) is :rug { fail Hitch.rug }
  Scene { ..self, boy: target, stool: target }
}

// The basket slides until it bumps into something.
fn Scene.after_ride(self, direction: Direction) -> Scene {
  var end = @boy.next(direction)
  if @hitch_at(end) is some(hitch) { fail hitch }
  while @hitch_at(end.next(direction)) is none { end = end.next(direction) }
  Scene { ..self, boy: end, basket: end }
}

fn Scene.after_swing(self, direction: Direction) -> Scene {
  door = swung(@door, direction) else fail Hitch.hinge
  handle = door.handle(@room)
  if (@hitch_at(handle) else @hitch_at(door.panel(@room))) is some(hitch) { fail hitch }
  Scene { ..self, boy: handle, door }
}

// How many squares the step covered. A swing covers two.
pub fn Step.distance(self) -> Int {
  max((@after.boy.column - @before.boy.column).abs(), (@after.boy.row - @before.boy.row).abs())
}
