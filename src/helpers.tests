import random
import /test/playing { moves }
import ./room { Room }
import ./route { end_of }
import ./scene { Scene, Step }

// The steps that a script makes from the sofa, with no rules.
pub fn steps(script: Str, room: Room = :monday) -> List<Step> {
  var made = List<Step>(), now = Scene.start(room)
  for at, move in moves(script) {
    :made(step) = now.attempt(move) else panic("move {at + 1} of {script} is blocked")
    made.push(step)
    now = step.after
  }

  made
}

// These leave him in each part of the room, and after each trick.
table openings(room: Room) -> List<Text> {
  :monday    => [
    "",
    ">> b> > >",
    ">^^^>>>",
    ">^^^>>>>>",
    ">^^^>>> <<<v",
    ">^^^>>> v> b> >",
    ">v>v b>>",
    ">v>v b>> >^",
    ">v>v b>> ^<^^>",
  ]
  :tuesday   => ["", "v<vv", "<<", "<<^<", "<<^<<", "<<<", "v<v<<"]
  :wednesday => ["", "> b^ ^", "> b^ g> >", "< b^ ^ g^ ^", "< b^ ^ g^ ^>", "> b^ ^^^^^> g> >>"]
  :thursday  => ["", "^<", "^^ b^ <", "^^ b^ <^<", "^^ b^ <^<<<", "^^ b^ <<"]
  :friday    => ["", "^>", "^>>", "^>>>", "^>>vv", "^>>vv>>", "^>>vv>> b>"]
}

// Each of the openings, followed by up to 40 random steps.
pub fn rambles(seed: Int, room: Room = :monday) -> List<List<Step>> {
  var rng = random.new(seed), routes = List<List<Step>>()
  choices = moves("><^v".repeat(8) + "b> b< b^ bv g> g< g^ gv y> y< y^ yv")
  for opening in openings(room) {
    var walk = steps(opening, room)
    for _ in 0..40 {
      move = choices[rng.below(choices.size)]
      if end_of(room, walk).attempt(move) is :made(step) { walk.push(step) }
    }

    routes.push(walk)
  }

  routes
}

// Each of these goes somewhere without a trick, and comes back to use it, as rambles seldom do.
// Where a rule is quoted, it's one that the errand breaks, or tells from another.
table errands(room: Room) -> List<Text> {
  :monday    => [
    "^ b> g^ y^ > <vvv >",                // The chair, and then a scoot.
    "v b> g> v ^<^ >",                    // The toy box, and then a scoot.
    "> b> g> > <<< ^",                    // The table, and then a scoot.
    "> b> g> >>> y> > <<<<<<< ^",         // The pouf, and then a scoot.
    "^ b> g^ y^ >>>>> <<<<<vvv >",        // The piano, and then a scoot.
    ">^^>>^ >",                           // A swing without the chair.
    ">> b> > <<^^^> >",                   // The table, and then a swing.
    ">> b> >>> g> > <<<<<<^^^> >",        // The pouf, and then a swing.
    ">> b> >>> g> > y^ ^vv<<<<<<^^^> >",  // The piano, and then a swing.
    ">> b> >>> g> > <<<< yv v >",         // The pouf, and then a ride.
    ">^^^>>>>> <<v< bv v >",              // The piano, and then a ride.
  ]
  :tuesday   => [
    "v<vv<<v<<<<<<^^^^",                // No scooting to a square by the cat.
    "<<^<>v>vv",                        // No scooting once you've swung.
    "v<v<< b> g> y^ ^<v<",              // No riding onto the rug.
    "v<v<< b> g> y^ ^<v<^<",            // No riding to a square by the cat.
    "v<vv<<v<<<<v<< b^",                // No tossing till you visit the pouf.
    "v< bv gv y> v^<^^<",               // No scooting till you visit the toy box.
    "<<^<<v^>>v>vv",                    // No scooting till you visit the table.
    "<<v><^>vv",                        // No scooting till you visit the piano.
    "<<^< b> ^>^>v<^>v<>>^> g< y^ ^^",  // No scooting till you visit the pouf.
    "v<vv>v^<^^^<^<",                   // No swinging till you visit the toy box.
    "v<v<< b> g> y^ ^<v<<>>^<<",        // No swinging till you visit the table.
    "<<v><^^<",                         // No swinging till you visit the piano.
    "v<vv<<v<<<<v<<>>^>>>>^^^^^<",      // No swinging till you visit the pouf.
    "v<<^>v",                           // No riding to the left.
    "v<<^<<>>>v",                       // No riding till you visit the chair.
    "v<<^^<<<v^>>>v>v",                 // No riding till you visit the table.
    "v<vvv<>^^^^<",                     // No riding till you visit the piano.
    "v<vv<<v<<<<v<<>>^>>>>^>>^^^<",     // No riding till you visit the pouf.
  ]
  :wednesday => [
    "< b^ ^ g^ ^>^>v<vvv>v>>>>>>^^^",  // No scooting to a square by the cat.
    "> b^ ^^^<<v>^>>",                 // No swinging once you've ridden.
    "> b^ ^^^<<v>^>><<v",              // No riding once you've swung.
    "< b^ ^ g^ ^> yv <>^^>v<vvv",      // No scooting till you visit the table.
    "< b^ ^ g^ ^>v<^^v<vvv",           // No scooting till you visit the pouf.
    "< b^ ^ g^ ^>v<^^ y> >>",          // No swinging once you've scooted.
    "> b^ ^^^<<v>vv^^>>",              // No swinging till you visit the toy box.
    "> b^ ^^^<<v>><^>>",               // No swinging till you visit the table.
    "> b^ ^^^^<>^> g> >>",             // No swinging till you visit the piano.
    "< b^ ^ g> >^^^^> y> >>",          // No swinging till you visit the chair.
    "> b> g> ^v<< y^ ^^^<<v",          // No riding till you visit the toy box.
    "> b^ ^^ g> y> ><<<^<<v",          // No riding till you visit the table.
    "> b^ ^^^^^><vv<<v",               // No riding till you visit the pouf.
    "> b^ ^^ g^ y< <v>",               // No rides longer than 2 squares.
    "> b^ ^<< g^ ^>",                  // No riding till you visit the chair.
    "> b^ ^^ g^ y< <v>>v<^>",          // No rides longer than 3 squares.
    "> b^ ^^^<<v>v>",                  // No rides longer than 5 squares.
  ]
  :thursday  => [
    "^<^^^<<",                          // No swinging once you've scooted.
    "^^ b^ <<v<v>",                     // No riding onto the rug.
    "^<^^<v<v>^^ b^",                   // No tossing till you visit the table.
    "^<^^<^ b>",                        // No tossing till you visit the pouf.
    "^^ b^ <<< g< <>>>>v>>",            // No scooting till you visit the table.
    "^^ b^ <<^v>v>>",                   // No scooting till you visit the pouf.
    "^^ b^ < g^ < y^ ^<",               // No swinging once you've ridden.
    "^<<>^^^<<",                        // No swinging till you visit the chair.
    "^^ b^ <<< g< <>>>>^<<",            // No swinging till you visit the table.
    "^ b< g^ ^^<<",                     // No swinging till you visit the piano.
    "^^ b^ < g< <>>^",                  // No riding till you visit the toy box.
    "^^ b^ < g< < y< <>>>>^",           // No riding till you visit the table.
    "^^ b^ < g^ <>vv",                  // No riding till you visit the pouf.
    "^<^<^>>^<<v>^>v<<v< b> >^^<v<^>",  // No riding to a square by the cat.
  ]
  :friday    => [
    "^>>vv bv <^^^^^",              // Only 4 scoots per crossing.
    "^>>vv bv <^^^^^v",             // Only 5 scoots per crossing.
    "^>>vv bv <<",                  // No scooting to the left.
    "^>>v b< gv v>>>>>>",           // No scooting to a square by the cat.
    "^>> b< gv yv v>",              // No scooting till you visit the chair.
    "^>>vv bv <^>^^>",              // No swinging once you've scooted.
    "^>>vv<^>vv>^<v>",              // No riding to a square by the cat.
    "^>> b> gv yv <v",              // No riding till you visit the chair.
    "^>>vv>^>v bv",                 // No tossing till you visit the piano.
    "^>>vv>^<^>vv b>",              // No tossing till you visit the pouf.
    "v b> g> y> vv<^>vv>",          // No scooting once you've swung.
    "^>>>><<vv bv <^",              // No scooting till you visit the toy box.
    "^>>vv>><v< b^ <^",             // No scooting till you visit the table.
    "^>>vv>^>v^<v< b^ <^",          // No scooting till you visit the piano.
    "^>> b> ><<vv gv <^",           // No scooting till you visit the pouf.
    "v b> g> yv >v>^<^>",           // No swinging till you visit the chair.
    "v b> g> yv >v>^^v<^>",         // No swinging till you visit the toy box.
    "v b> g> yv >v>><^<^>",         // No swinging till you visit the table.
    "v b> g> yv >v>^>v^<^>",        // No swinging till you visit the piano.
    "v bv g> y> >v>^<v>><<^^>",     // No swinging till you visit the pouf.
    "^>>vv b> g> y> ><<<<v",        // No riding till you visit the table.
    "^>> b> > g> > y> ><<<<<<vv>",  // No riding till you visit the piano.
    "^>> b> ><<vv>",                // No riding till you visit the pouf.
  ]
}

// Routes that between them break every rule that can be broken, and tell any two apart.
pub fn tour(room: Room) -> List<List<Step>> {
  List.filled_by(12, seed => rambles(seed, room)).join([])
    + errands(room).map(it => steps(it, room))
}
