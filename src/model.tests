// Takes generated steps on both the server and two plain lists. They have to agree on which steps
// are allowed, and on what each grid then holds. The shop may also have one machine.
import calls { Edit, Seen }
import server/scenarios { TestClient, kill, start }
import ../share/axes { Setting, Speed }
import ../share/verdicts { Verdict }
import ./board { GridName }
import ./grids
import ./machine_setup { MachineSetup }
import ./ratings
import ./setup { Setup }
import ./shop { Shop, end_mill, in_shop, vmc }

type Alloy = brass | steel
type Who = ann | dale
type Position = Int where 0 <= it <= 2

// A narrow grid lacks 5,000 RPM, which is where an outer rating goes.
type Step =
  | add(Alloy)
  | update(Position, Alloy, is_narrow: Bool)
  | set_retired(Position, Bool)
  | replace(Position)
  | delete(Position)
  | rate(Who, Position, Verdict, is_outer: Bool)
  | withdraw(Who, Position)
  | machine(MachineStep)
  | restart

// A slow machine can't reach an outer rating. Ann's ratings name the last machine that was added,
// even once it's deleted, and Dale's name none.
type MachineStep = add | set_slow(Bool) | set_retired(Bool) | delete

data ModelGrid { id: Text, metal: Text, is_narrow: Bool = false, is_retired: Bool = false }

data ModelRating {
  id: Text,
  grid_id: Text,
  who: Who,
  speed: Speed,
  verdict: Verdict,
  stands: Bool,
  machine_id: Text?,
}

data ModelMachine {
  id: Text,
  is_slow: Bool = false,
  is_retired: Bool = false,
  is_deleted: Bool = false,
}

data Model {
  grids: List<ModelGrid>,
  ratings: List<ModelRating> = [],
  machine: ModelMachine? = none,
}

table metal_of(alloy: Alloy) -> Str {
  :brass => "Brass"
  :steel => "Steel"
}

fn ModelGrid.seen(self) -> Seen<GridName> {
  Seen.of(GridName { id: @id, tool: "End mill", metal: @metal })
}

fn ModelGrid.setup(self) -> Setup {
  speeds: Text = if @is_narrow { "1000, 2000, 3000" } else { end_mill.speeds }
  Setup { ..end_mill, metal: @metal, speeds }
}

fn client(shop: Shop, who: Who) -> TestClient {
  if who is :ann { shop.ann } else { shop.dale }
}

// A refusal has to be one that's explained, and not a broken rule or a panic.
fn is_accepted(send: fn() fails calls.CallError) -> Bool {
  send() catch refusal {
    expect refusal.kind is :invalid | :forbidden
    return false
  }

  true
}

fn Model.has_twin(self, grid: ModelGrid) -> Bool {
  not grid.is_retired
    and @grids.any(it => it.id != grid.id and it.metal == grid.metal and not it.is_retired)
}

// A clean rating counts where it was given, and a worse one on every grid for that metal.
fn Model.counting_on(self, grid: ModelGrid) -> List<ModelRating> {
  @ratings.filter(rating => {
    is_same_job = @grids.any(it => it.id == rating.grid_id and it.metal == grid.metal)
    rating.stands and if rating.verdict is :clean { rating.grid_id == grid.id } else { is_same_job }
  })
}

fn Model.take_step(edit self, shop: Shop, step: Step) {
  match step {
    :add(alloy) => {
      var grid = ModelGrid { id: "", metal: metal_of(alloy) }
      is_allowed = not @has_twin(grid)
      expect is_accepted(() => { grid.id = shop.dale.send(Server.setup.add(grid.setup())) })
        == is_allowed
      if is_allowed { @grids.push(grid) }
    }
    :update(at, alloy, is_narrow) if at < @grids.size => {
      was = copy @grids[at]
      grid = ModelGrid { ..was, metal: metal_of(alloy), is_narrow }
      is_rated = @ratings.any(it => it.grid_id == grid.id)
      drops_a_rating =
        is_narrow and not was.is_narrow and @counting_on(was).any(it => it.speed == 5000)
      is_allowed =
        not @has_twin(grid) and not (is_rated and (grid.metal != was.metal or drops_a_rating))
      change = Edit.of(was.setup(), grid.setup())
      expect is_accepted(() => {
        _ = shop.dale.send(Server.setup.update(grid.id, false, change))
      }) == is_allowed

      if is_allowed { @grids[at] = grid }
    }
    :set_retired(at, is_retired) if at < @grids.size => {
      grid = ModelGrid { ..@grids[at], is_retired }
      is_allowed = not @has_twin(grid)
      expect is_accepted(() => shop.dale.send(Server.setup.set_retired(grid.id, is_retired)))
        == is_allowed
      if is_allowed { @grids[at] = grid }
    }
    :replace(at) if at < @grids.size => {
      @take_step(shop, :set_retired(at, true))
      @take_step(shop, :add(if @grids[at].metal == "Brass" { :brass } else { :steel }))
    }
    :delete(at) if at < @grids.size => {
      is_allowed = not @ratings.any(it => it.grid_id == @grids[at].id)
      expect is_accepted(() => shop.dale.send(Server.setup.delete(@grids[at].seen()))) == is_allowed
      if is_allowed { @grids.remove(at) }
    }
    :rate(who, at, verdict, is_outer) if at < @grids.size => {
      grid = copy @grids[at]
      speed: Speed = if is_outer { 5000 } else { 2000 }
      named: ModelMachine? = if who is :ann { @machine } else { none }
      is_unfit = named is some(machine)
        and (machine.is_deleted or machine.is_retired or (machine.is_slow and is_outer))
      is_allowed = not grid.is_retired and not (is_outer and grid.is_narrow) and not is_unfit
      rating = Server.ratings.add(grid.seen(), Setting { speed, feed: 10 }, verdict, "", named?.id)
      var id = ""
      expect is_accepted(() => { id = client(shop, who).send(rating) }) == is_allowed
      if is_allowed {
        @ratings.push(ModelRating {
          id,
          grid_id: grid.id,
          who,
          speed,
          verdict,
          stands: true,
          machine_id: named?.id,
        })
      }
    }
    :withdraw(who, at) if at < @ratings.size => {
      is_allowed = @ratings[at].who == who
      expect is_accepted(() => client(shop, who).send(Server.ratings.withdraw(@ratings[at].id)))
        == is_allowed
      if is_allowed { @ratings[at].stands = false }
    }
    :machine(change) => @change_machine(shop, change)
    :restart => {
      kill()
      start([])
    }
    else => {}
  }
}

fn Model.change_machine(edit self, shop: Shop, step: MachineStep) {
  if @machine?.is_deleted != false {
    if step is :add { @machine = ModelMachine { id: shop.add_machine(vmc) } }
    return
  }

  var machine = @machine else panic("it was just found")
  match step {
    :add => {
      expect not is_accepted(() => { _ = shop.add_machine(vmc) })
    }
    :set_slow(is_slow) => {
      shop.change_machine(machine.id, MachineSetup {
        ..vmc,
        top_speed: if is_slow { "4999" } else { "5000" },
      })

      machine.is_slow = is_slow
    }
    :set_retired(is_retired) => {
      shop.dale.send(Server.machine_setup.set_retired(machine.id, is_retired))
      machine.is_retired = is_retired
    }
    :delete => {
      machine.is_deleted = not @ratings.any(it => it.machine_id == machine.id)
      expect is_accepted(() => shop.delete_machine(machine.id)) == machine.is_deleted
    }
  }

  @machine = machine
}

fn Model.compare(self, shop: Shop) {
  expect shop.all_machines().size == if @machine?.is_deleted == false { 1 } else { 0 }
  listed = shop.bo.send(Server.grids.list()).grids
  expect listed.map(it => it.name.id).sorted() == @grids.map(it => it.id).sorted()
  for grid in @grids {
    board = shop.bo.send(Server.grids.one(grid.id))
    expect board.name.metal == grid.metal and board.is_retired == grid.is_retired
    expect board.speeds.size == if grid.is_narrow { 3 } else { 5 }
    if @machine is some(machine) {
      picked = shop.bo.send(Server.grids.one(grid.id, machine.id))
      expect picked.rows == board.rows
      expect picked.choice.is_gone() == (machine.is_retired or machine.is_deleted)
    }

    unplaced = @counting_on(grid).filter(it => grid.is_narrow and it.speed == 5000)
    expect shop.bo.send(Server.ratings.without_square(grid.id)).map(it => it.id).sorted()
      == unplaced.map(it => it.id).sorted()
    for square in board.rows[3].squares {
      here = @counting_on(grid).filter(it => it.speed == square.setting.speed)
      expect square.standing_ratings == here.size
      expect square.verdict == [Verdict.damaging, :rough, :clean].first_where(
        worst => here.any(it => it.verdict == worst)
      )
    }
  }
}

fn expect_agreement(steps: [Step]) {
  in_shop(shop => {
    var model = Model { grids: [ModelGrid { id: shop.grid_id, metal: "Brass" }] }
    for step in steps {
      model.take_step(shop, step)
      model.compare(shop)
    }
  })
}

test "the server agrees with two plain lists" (steps: [Step; 24]) with scenarios {
  set_time_limit(5m)
  expect_agreement(steps)
}

// Generated steps seldom get this far by themselves.
test "they agree after a rated grid is replaced" (inner: Verdict, outer: Verdict, steps: [Step; 12])
    with scenarios {
  set_time_limit(5m)
  opening: List<Step> = [
    :rate(:ann, 0, inner, is_outer: false),
    :rate(:dale, 0, outer, is_outer: true),
    :replace(0),
  ]
  expect_agreement(opening + steps)
}

test "they agree while a machine changes between ratings" (
  rounds: [(MachineStep, Verdict, Bool, Step); 5],
) with scenarios {
  set_time_limit(5m)
  var steps: List<Step> = [:machine(:add)]
  for (change, verdict, is_outer, other) in rounds {
    steps += [:machine(change), :rate(:ann, 0, verdict, is_outer: is_outer), other]
  }

  expect_agreement(steps)
}

test "they agree on swapping back to an older grid" with scenarios {
  expect_agreement([
    :rate(:ann, 0, each(Verdict.clean, :rough), is_outer: false),
    :set_retired(0, true),
    :add(:brass),
    :rate(:dale, 1, each(Verdict.clean, :damaging), is_outer: each(false, true)),
    :set_retired(1, true),
    :set_retired(0, false),
    :set_retired(0, true),
    :set_retired(1, false),
  ])
}

test "they agree on narrowing a grid that an older one's rating counts on" with scenarios {
  expect_agreement([
    :rate(:ann, 0, each(Verdict.clean, :rough), is_outer: true),
    :replace(0),
    :update(1, :brass, is_narrow: each(false, true)),
    :rate(:dale, 1, :clean, is_outer: false),
    :update(1, :brass, is_narrow: true),
    :update(1, :brass, is_narrow: false),
    :withdraw(:dale, 1),
    :update(1, :brass, is_narrow: true),
    :withdraw(:ann, 0),
    :update(1, :brass, is_narrow: true),
  ])
}
