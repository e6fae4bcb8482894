// These tests break each rule in `State.rules` on purpose. The mutations never do, so nothing else
// would notice if a rule were weakened or removed.

fn end_mill() -> Grid {
  axes = Axes { speeds: [1000, 2000, 3000], feeds: [5, 10, 15] }
  Grid { tool: "End mill", metal: "Brass", notes: "", axes }
}

fn anns_rating() -> Rating {
  Rating {
    grid_id: "mill",
    setting: Setting { speed: 2000, feed: 10 },
    verdict: :damaging,
    note: "",
    author_id: "ann",
    rated_at: Moment.epoch(),
  }
}

fn anns_mistake() -> Rating {
  Rating {
    ..anns_rating(),
    setting: Setting { speed: 1000, feed: 5 },
    rated_at: Moment.epoch() - 2h,
    withdrawn_at: Moment.epoch() - 1h,
  }
}

// Returns whether the rules let `user_id` make this edit, starting from a State with one machine
// and one grid, which Ann has rated twice. She has withdrawn one of those.
fn is_allowed(user_id: Str, role: Int = 0, make_edit: fn(edit State)) -> Bool {
  var before = State {}
  before.names.insert("cy", "Cy Novak")
  before.grids.insert("mill", end_mill())
  before.ratings.insert("0", anns_mistake())
  before.ratings.insert("1", anns_rating())
  before.machines.insert("lathe", lathe())
  var after = copy before, tx = saved_state.fake_tx(user_id, Moment.epoch(), role)
  make_edit(edit after)
  saved_state.run_rules(before, after, edit tx)
  tx.broken_rule is none  // It's an Error, whose text() is the rule's message, or else its name.
}

test "only a foreman can set someone else's name" {
  expect is_allowed("ann", current => current.names.put("ann", "Ann"))
  expect not is_allowed("bo", current => current.names.put("ann", "Ann"))
  expect is_allowed("bo", Role.foreman.rank(), current => current.names.put("ann", "Ann"))
}

test "nobody takes someone else's name, whatever their role" {
  name: UserName = each("Cy Novak", "cy  NOVAK", "Cy\u{a0}No\u{200b}vak")
  expect not is_allowed("ann", each(0, 1, 5), current => current.names.put("ann", name))
  expect is_allowed("cy", current => current.names.put("cy", name))
  expect is_allowed("ann", current => current.names.put("ann", "Cy Novak Jr"))
}

test "only a foreman sets up or changes a grid" {
  foreman = Role.foreman.rank()
  (id, changed) = each(
    ("mill", Grid { ..end_mill(), notes: "Dry" }),
    ("another", Grid { ..end_mill(), metal: "Bronze" }),
  )
  expect is_allowed("dale", foreman, current => current.grids.put(id, changed))
  expect not is_allowed("ann", current => current.grids.put(id, changed))
  expect not is_allowed("ann", current => current.grids.remove("mill"))
}

test "nobody rates in someone else's name, or backdates a rating" {
  expect is_allowed("ann", current => current.ratings.put("2", anns_rating()))
  expect not is_allowed("bo", each(0, 5), current => current.ratings.put("2", anns_rating()))
  backdated = Rating { ..anns_rating(), rated_at: Moment.epoch() - 1h }
  expect not is_allowed("ann", current => current.ratings.put("2", backdated))
}

test "only the person who gave a rating can withdraw it" {
  withdrawn = Rating { ..anns_rating(), withdrawn_at: Moment.epoch() }
  expect is_allowed("ann", current => current.ratings.put("1", withdrawn))
  expect not is_allowed("bo", each(0, 1, 5), current => current.ratings.put("1", withdrawn))
}

test "a rating is never edited or erased, even by its author" {
  softened = Rating { ..anns_rating(), verdict: :clean }
  expect not is_allowed("ann", current => current.ratings.put("1", softened))
  expect not is_allowed("ann", current => current.ratings.remove("1"))
}

test "a withdrawal changes nothing else, and can't be backdated, dated again or undone" {
  withdrawn = Rating { ..anns_rating(), withdrawn_at: Moment.epoch() }
  (id, changed) = each(
    ("1", Rating { ..withdrawn, verdict: :clean }),
    ("1", Rating { ..withdrawn, note: "Never mind" }),
    ("1", Rating { ..withdrawn, author_id: "bo" }),
    ("1", Rating { ..withdrawn, machine_id: "lathe" }),
    ("1", Rating { ..withdrawn, withdrawn_at: Moment.epoch() - 1h }),
    ("0", Rating { ..anns_mistake(), withdrawn_at: Moment.epoch() }),
    ("0", Rating { ..anns_mistake(), withdrawn_at: none }),
  )
  expect not is_allowed("ann", current => current.ratings.put(id, changed))
  expect not is_allowed("ann", current => current.ratings.remove("0"))
}

test "a new rating is for a square of a grid that's in use" {
  expect not is_allowed("ann", Role.foreman.rank(), current => {
    current.grids.put("mill", Grid { ..end_mill(), is_retired: true })
    current.ratings.put("2", anns_rating())
  })

  astray = each(
    Rating { ..anns_rating(), grid_id: "another" },
    Rating { ..anns_rating(), setting: Setting { speed: 2500, feed: 10 } },
    Rating { ..anns_rating(), setting: Setting { speed: 2000, feed: 12 } },
  )
  expect not is_allowed("ann", current => current.ratings.put("2", astray))
}

test "no change to a grid gets rid of a rating" {
  foreman = Role.foreman.rank()
  wider = Grid { ..end_mill(), axes: Axes { speeds: [500, 2000, 3000, 4000], feeds: [5, 10, 15] } }
  expect is_allowed("dale", foreman, current => current.grids.put("mill", wider))

  changed = each(
    Grid { ..end_mill(), tool: "Drill" },
    Grid { ..end_mill(), metal: "Titanium" },
    Grid { ..end_mill(), axes: Axes { speeds: [1000, 2500, 3000], feeds: [5, 10, 15] } },
    Grid { ..end_mill(), axes: Axes { speeds: [1000, 2000, 3000], feeds: [5, 12, 15] } },
  )
  expect not is_allowed("dale", foreman, current => current.grids.put("mill", changed))
  expect not is_allowed("dale", foreman, current => current.grids.remove("mill"))
}

test "a grid whose only rating was withdrawn still isn't deleted or given another metal" {
  var before = State {}
  before.grids.insert("mill", end_mill())
  before.ratings.insert("0", anns_mistake())
  var after = copy before, tx = saved_state.fake_tx("dale", Moment.epoch(), Role.foreman.rank())
  if each(true, false) {
    after.grids.remove("mill")
  } else {
    after.grids.put("mill", Grid { ..end_mill(), metal: "Titanium" })
  }

  saved_state.run_rules(before, after, edit tx)
  expect tx.broken_rule?.text() == "no change to a grid gets rid of a rating"
}

// Returns whether a foreman may take 10 in/min off a grid, if a retired one has `elsewhere`.
fn may_drop_feed(elsewhere: Rating, metal: Metal = "brass", is_rated: Bool = true) -> Bool {
  var before = State {}
  before.grids.insert("mill", end_mill())
  before.grids.insert("other", Grid { ..end_mill(), metal, is_retired: true })
  if is_rated { before.ratings.insert("0", anns_mistake()) }
  before.ratings.insert("1", elsewhere)
  var after = copy before, tx = saved_state.fake_tx("dale", Moment.epoch(), Role.foreman.rank())
  axes = Axes { speeds: [1000, 2000, 3000], feeds: [5, 12, 15] }
  after.grids.put("mill", Grid { ..end_mill(), axes })
  saved_state.run_rules(before, after, edit tx)
  tx.broken_rule is none
}

test "a rated grid keeps a square that another grid's rating counts on" {
  trouble = Rating { ..anns_rating(), grid_id: "other", verdict: each(Verdict.rough, :damaging) }
  expect not may_drop_feed(trouble)

  expect may_drop_feed(trouble, is_rated: false) and may_drop_feed(trouble, metal: "Bronze")
  expect may_drop_feed(Rating { ..trouble, verdict: :clean })
  expect may_drop_feed(Rating { ..trouble, withdrawn_at: Moment.epoch() })
  expect may_drop_feed(Rating { ..trouble, setting: Setting { speed: 2500, feed: 10 } })
}

test "a tool and a metal have only one grid in use" {
  foreman = Role.foreman.rank()
  twin = Grid { ..end_mill(), tool: each("End mill", "END  mill"), metal: each("Brass", "brass") }
  expect not is_allowed("dale", foreman, current => current.grids.put("twin", twin))
  expect is_allowed("dale", foreman, current => current.grids.put("twin", Grid {
    ..twin,
    is_retired: true,
  }))

  expect is_allowed("dale", foreman, current => {
    current.grids.put("mill", Grid { ..end_mill(), is_retired: true })
    current.grids.put("twin", twin)
  })
}

// ## Machines

fn lathe() -> Machine {
  Machine { name: "Lathe", limits: Limits { lowest_speed: 2000, top_speed: 2000, top_feed: 10 } }
}

test "only a foreman adds or changes a machine" {
  (id, changed) = each(
    ("lathe", Machine { ..lathe(), is_retired: true }),
    ("another", Machine { ..lathe(), name: "Router" }),
  )
  role = each(Role.machinist, :foreman, :admin)
  expect is_allowed("dale", role.rank(), current => current.machines.put(id, changed))
    == (role is not :machinist)
  expect is_allowed("dale", role.rank(), current => current.machines.remove("lathe"))
    == (role is not :machinist)
}

test "no two machines share a name" {
  namesake = Machine { ..lathe(), name: each("Lathe", " LATHE"), is_retired: each(false, true) }
  expect not is_allowed(
    "dale",
    Role.foreman.rank(),
    current => current.machines.put("another", namesake),
  )
}

test "a new rating only names a machine in use that can run it" {
  run = Rating { ..anns_rating(), machine_id: "lathe" }
  expect is_allowed("ann", current => current.ratings.put("2", run))
  expect not is_allowed("ann", Role.foreman.rank(), current => {
    current.machines.put("lathe", Machine { ..lathe(), is_retired: true })
    current.ratings.put("2", run)
  })

  astray = each(
    Rating { ..run, machine_id: "another" },
    Rating { ..run, setting: Setting { speed: 1000, feed: 10 } },
    Rating { ..run, setting: Setting { speed: 3000, feed: 10 } },
    Rating { ..run, setting: Setting { speed: 2000, feed: 15 } },
  )
  expect not is_allowed("ann", current => current.ratings.put("2", astray))
}

test "a machine that a rating names isn't deleted, even if that was withdrawn" {
  var before = State {}
  before.machines.insert("lathe", lathe())
  before.ratings.insert("0", Rating { ..each(anns_rating(), anns_mistake()), machine_id: "lathe" })
  var after = copy before, tx = saved_state.fake_tx("dale", Moment.epoch(), Role.foreman.rank())
  after.machines.remove("lathe")
  saved_state.run_rules(before, after, edit tx)
  expect tx.broken_rule?.text() == "a machine that a rating names isn't deleted"
}

// ## Which names are the same

// Each string has the ways that a keyboard or a catalog may write one character.
const spellings: List<Text> = [
  "mM",
  "1",
  "2",
  "/",
  ".",
  "\"“”\u{2033}",
  "'‘’\u{2032}",
  "-\u{2010}\u{2011}\u{2013}\u{2014}\u{2212}",
  " \t\u{a0}\u{2009}\u{3000}",
]

const unseen: List<Text> = [
  "",
  "\u{ad}",
  "\u{200b}",
  "\u{200d}",
  "\u{200e}",
  "\u{2060}",
  "\u{feff}",
  "\u{fe0f}",
  "\u{1}",
]

type Pick = Int where 0 <= it <= 8
data Stroke { character: Pick, spelling: Pick, followed_by: Pick }

fn typed(strokes: [Stroke]) -> Text {
  var name = ""
  for stroke in strokes {
    ways = spellings[stroke.character].chars.list()
    name.add("{ways[stroke.spelling % ways.size]}{unseen[stroke.followed_by]}")
  }

  name
}

fn as_read(strokes: [Stroke]) -> Text {
  strokes.map(it => Text(spellings[it.character][..1])).join("").words().list().join(" ")
}

// Comparing each key with the plain spelling also shows that no two plain names are merged.
test "two grids are twins just if their names read the same" (
  tool: [Stroke; 8],
  metal: [Stroke; 8],
) {
  if typed(tool).is_blank() or typed(metal).is_blank() { return }  // The form refuses those.
  grid = Grid { ..end_mill(), tool: typed(tool), metal: typed(metal) }
  expect grid.pairing() == (as_read(tool), as_read(metal))
}
