// The whole world: a kitchen, and the person or the cook who's using it. The cook has two jobs,
// which are Auto and Finish for me.
import shading { Camera2d, Vec2, smoothstep }
import ./auto { Recipe }
import ./batch { Portion }
import ./cat { Cat }
import ./finishing { Finishing, first_moves }
import ./hand { Grip, bare_jar_at, grip_at }
import ./kind { Kind }
import ./kitchen { Kitchen, is_one_tick }
import ./moves { Move }
import ./physics/physics { tick_seconds, ticks_per_second }
import ./puffs { Puffs }
import ./stage
import ./tasting { Tasting, is_tasting_of }

// What the person can do. The pointer's places are on the stage.
pub type Input =
  | move(Move)
  | press(Vec2)
  | point(Vec2)
  | release
  | serve
  | scoop(Portion)
  | choose(Kind)
  | toggle_auto
  | toggle_finishing
  | pause
  | resume

// Who is in charge of the batch. While Auto is on, the cook is making a recipe. A batch that has
// been handed over is being finished until it's taken back or serving begins.
pub type Charge = person | auto(Recipe) | finishing(Finishing)

// While the pan is being served, the tasting is at most `ticks_left` away.
pub type Phase = cooking | serving(ticks_left: Int) | tasting(Tasting)

// A bowl that's too full may never let the pan empty, so pouring has a limit. So does the wait for
// the corn to land.
const longest_pouring = 7 * ticks_per_second
const longest_settling = 5 * ticks_per_second
const longest_serving = longest_pouring + longest_settling

// How long the picture takes to pull all the way back.
const full_pull_back = ticks_per_second

const ticks_per_tenth = ticks_per_second / 10
const ticks_per_hour = 3600 * ticks_per_second

// The cook looks at the plates for this long before starting again.
const admiring_seconds = 7.5

// A batch that the cook started, or was handed, is still the cook's when the person has taken it.
// The world is paused for as long as the help or the book is open.
pub type World {
  pub readonly kitchen: Kitchen,
  pub readonly puffs: Puffs = Puffs(),
  pub readonly cat: Cat = Cat {},
  pub readonly phase: Phase = :cooking,
  pub readonly portion: Portion = :regular,
  pub readonly charge: Charge = :auto(:fountain),
  pub readonly is_cooks_batch: Bool = true,
  pub readonly grip: Grip? = none,
  pub readonly pointer: Vec2? = none,
  pub readonly is_paused: Bool = false,
  // Unlike the kitchen's ticks, these go on at the plates, and from one batch to the next.
  animation_ticks: Int = 0,
  // The camera counts serving's ticks for itself. The phase's countdown is gone at the plates,
  // where the picture has to stay as far back as it had got.
  pull_back_ticks: Int = 0,
  seed: Int,
}
  claim @kitchen.batch.scoop == @portion.kernels
  // The cook never has a hand in a batch that counts as the person's.
  claim @charge is :person or @is_cooks_batch
  // While the cook is finishing, the batch hasn't been served and no hand holds anything.
  claim if @charge is :finishing(finishing) {
    @phase is :cooking and @grip is none and finishing.asked_at >= 0
  }
  // For as long as the plates are out, they agree with the batch.
  claim if @phase is :tasting(tasting) {
    is_tasting_of(@kitchen.batch, tasting.score, tasting.seats)
  }
  claim if @phase is :serving(left) { 0 <= left <= longest_serving }

pub fn World.new(seed: Int) -> World { World { kitchen: Kitchen(:regular, seed), seed } }

pub fn World.kind(self) -> Kind { @kitchen.batch.kind }

// The batch's time so far, to the nearest tenth of a second. It stops when the plates come.
pub fn World.tenths(self) -> Size { (@kitchen.ticks + ticks_per_tenth / 2) / ticks_per_tenth }

// The time for animations. It starts again each hour, before an F32 gets too coarse for them.
pub fn World.seconds(self) -> F32 { F32(@animation_ticks % ticks_per_hour) * tick_seconds }

// The picture pulls back as the pan is served, and stays there until the next batch. `aspect` is
// its width over its height.
pub fn World.camera(self, aspect: F32) -> Camera2d {
  stage.pulled_back(aspect, smoothstep(0, F32(full_pull_back), F32(@pull_back_ticks)))
}

// Where the last tick's pops were. The kitchen stands still during a tasting or a pause, so it has
// none then.
pub fn World.pops(self) -> List<Vec2> {
  if @is_paused or @phase is :tasting(_) { return [] }
  @kitchen.bursts.map(id => @kitchen.pieces[id].body.at)
}

// The kind that a tap here would start. At the tasting, the cloth is in front of the jars.
pub fn World.jar_at(self, at: Vec2) -> Kind? {
  is_free = @kitchen.batch.pops == 0 or @charge is :auto(_)
  if is_free and @phase is not :tasting(_) { bare_jar_at(at, @kitchen) } else { none }
}

// What a press here would take hold of. The lid can be caught by the air in front of a jar, but a
// stray tap on a jar mustn't stop the cook from finishing.
pub fn World.grip_for(self, at: Vec2) -> Grip? {
  if @charge is :finishing(_) and bare_jar_at(at, @kitchen) is not none { return none }
  grip_at(at, @kitchen)
}

pub fn World.handle(edit self, input: Input) {
  // Pausing and resuming change nothing else. In between, a hand can only let go.
  claim @is_paused == (input is :pause or (old @is_paused and input is not :resume))
  claim if input is :pause | :resume or (old @is_paused and input is not :release) {
    identical(self, World { ..old self, is_paused: @is_paused })
  }

  // Only asking for a new scoop or a kind, or turning Auto on, does anything to the batch.
  spec jar = if input is :press(at) { (old self).jar_at(at) } else { none }
  spec asks_for_batch =
    input is :scoop(_) | :choose(_) or (input is :toggle_auto and old @charge is not :auto(_))
  spec starts_batch = (asks_for_batch or jar is not none) and not old @is_paused
  claim starts_batch or identical(@kitchen.batch, old @kitchen.batch)
  claim if starts_batch { @kitchen.batch.pops == 0 and @phase is :cooking }
  claim if starts_batch and input is :scoop(portion) {
    @kitchen.batch.scoop == portion.kernels and @kind() == old @kind()
  }

  claim if starts_batch and input is :choose(kind) { @kind() == kind and @portion == old @portion }
  claim if starts_batch and jar is some(kind) { @kind() == kind and @portion == old @portion }

  // A batch belongs to whoever started it, until it's handed to the cook.
  spec hands_over = input is :toggle_finishing
    and old @charge is :person
    and old @phase is :cooking
    and not old @is_paused
  claim @is_cooks_batch
    == (if starts_batch { input is :toggle_auto } else { old @is_cooks_batch or hands_over })

  // Handing a batch over starts the cook's time afresh, and nothing else starts it.
  claim if hands_over {
    @charge is :finishing(finishing) and finishing.asked_at == @kitchen.ticks
  } else {
    @charge is not :finishing(_) or (@charge == old @charge and not starts_batch)
  }

  // Handing over moves no piece. Otherwise the button only takes the batch back, or does nothing.
  claim if input is :toggle_finishing {
    identical(@kitchen.pieces, old @kitchen.pieces)
      and (hands_over or identical(self, World { ..old self, charge: @charge }))
      and (old @charge is not :auto(_) or @charge == old @charge)
  }

  // The cook stops finishing just for a control, a hand that takes hold, or a new batch.
  claim if old @charge is :finishing(_) and not old @is_paused {
    (@charge is not :finishing(_))
      == (input is :move(_) | :serve | :toggle_finishing or @grip is not none or starts_batch)
  }

  // A stray tap never spoils a person's batch that has begun to pop.
  claim if input is :press(_) and old @charge is not :auto(_) and old @kitchen.batch.pops > 0 {
    identical(@kitchen.batch, old @kitchen.batch)
  }

  // Once serving has begun, no other input reaches the kitchen at all.
  claim if old @phase is not :cooking and not starts_batch {
    identical(@kitchen, old @kitchen) and identical(@phase, old @phase)
  }

  if @is_paused and input is not :resume | :release { return }
  if input is :move(_) | :serve { @charge = :person }
  match input {
    :move(move) => @make(move)
    :press(at) => @press(at)
    :point(at) => {
      @pointer = at
      for move in @grip?.drag_to(at) else [] { @make(move) }
    }
    :release => @let_go()
    :serve => @serve()
    :scoop(portion) => @start_batch(@kind(), portion)
    :choose(kind) => @start_batch(kind, @portion)
    :toggle_auto => if @charge is :auto(_) { @charge = :person } else { @start_recipe(:overflow) }
    :toggle_finishing => if @charge is :finishing(_) { @charge = :person } else { @hand_over() }
    :pause => @is_paused = true
    :resume => @is_paused = false
  }
}

fn World.make(edit self, move: Move) {
  if @phase is :cooking { move.make(edit @kitchen) }
}

fn World.press(edit self, at: Vec2) {
  if @jar_at(at) is some(kind) { return @start_batch(kind, @portion) }
  if @phase is not :cooking { return }
  @let_go()
  @grip = @grip_for(at)
  if @grip is none { @kitchen.flick(at) } else { @charge = :person }
  for move in @grip?.take_hold() else [] { @make(move) }
}

fn World.let_go(edit self) {
  if @grip.take() is some(grip) and grip.let_go(@kitchen) is some(move) { @make(move) }
}

fn World.serve(edit self) {
  if not @can_serve() { return }
  if @charge is :finishing(_) { @charge = :person }
  @let_go()
  @make(:turn_flame(0))
  @kitchen.pan.serve()
  @phase = :serving(longest_serving)
}

pub fn World.can_serve(self) -> Bool { @phase is :cooking and not @kitchen.scoop.is_pouring() }

fn World.hand_over(edit self) {
  if not @can_toggle_finishing() { return }
  @let_go()
  for move in first_moves(@kind()) { @make(move) }
  @charge = :finishing(Finishing(@kitchen.ticks))
  @is_cooks_batch = true
}

pub fn World.can_toggle_finishing(self) -> Bool { @phase is :cooking and @charge is not :auto(_) }

fn World.start_batch(edit self, kind: Kind, portion: Portion) {
  @seed += 1
  @portion = portion
  @kitchen = Kitchen(portion, @seed, kind)
  @puffs = Puffs()
  @phase = :cooking
  @pull_back_ticks = 0
  @grip = none
  @charge = :person
  @is_cooks_batch = false
}

fn World.start_recipe(edit self, recipe: Recipe) {
  @start_batch(recipe.kind, recipe.portion)
  @charge = :auto(recipe)
  @is_cooks_batch = true
}

pub fn World.tick(edit self) {
  // No time passes in a paused world, and none is owed afterward.
  claim @is_paused == old @is_paused
  claim if old @is_paused { identical(self, old self) }

  // Otherwise the kitchen takes one tick, until the tasting. Then it stands still, unless Auto is
  // on and the cook has done admiring the plates.
  claim if old @phase is :tasting(tasting) {
    (identical(@kitchen, old @kitchen) and @phase is :tasting(_))
      or (old @charge is :auto(_) and tasting.age > admiring_seconds)
  } else {
    old @is_paused or is_one_tick(old @kitchen, @kitchen)
  }

  // A tick never makes a batch the person's, or takes one from them.
  claim @is_cooks_batch == old @is_cooks_batch

  // A tick never turns Auto on or off, or hands a batch over.
  claim (@charge is :auto(_)) == (old @charge is :auto(_))
  claim old @charge is not :person or @charge is :person

  // A batch that's left with the cook is always served within 45 seconds. It's served sooner just
  // if the pan has nothing left that can pop, and the scoop has gone.
  claim if not old @is_paused and old @charge is :finishing(before) {
    is_time_up = @kitchen.ticks >= before.asked_at + 45 * 60
    is_spent = not old @kitchen.batch.can_pop_in_pan() and not old @kitchen.scoop.is_pouring()
    is_empty = @kitchen.batch.tally().pan == 0 and not @kitchen.scoop.is_pouring()
    if is_time_up or is_spent or is_empty {
      @phase is not :cooking
    } else {
      @charge is :finishing(after) and after.asked_at == before.asked_at
    }
  }

  // Serving always comes to an end, even if the pan never empties.
  claim if not old @is_paused and old @phase is :serving(before) {
    @phase is :tasting(_) or (@phase is :serving(left) and left < before)
  }

  if @is_paused { return }
  @animation_ticks += 1
  @let_cook_work()
  @advance_phase()
}

fn World.let_cook_work(edit self) {
  if @charge is :auto(last) and @phase is :tasting(tasting) and tasting.age > admiring_seconds {
    @start_recipe(last.next())
  }

  if @charge is :auto(recipe) {
    for move in recipe.moves(@kitchen) { @make(move) }
    if auto.is_done(@kitchen) { @serve() }
  } else if edit @charge is :finishing(finishing) {
    finishing.tick(edit @kitchen)
    if finishing.is_done(@kitchen) { @serve() }
  }
}

fn World.advance_phase(edit self) {
  if edit @phase is :tasting(tasting) {
    tasting.tick()
    return
  }

  @kitchen.tick()
  @puffs.tick(@kitchen)
  @cat.tick(edit @kitchen, @pointer)

  is_pan_empty = @kitchen.batch.tally().pan == 0
  match @phase {
    :cooking if is_pan_empty and @grip is none => @serve()
    :serving(left) => {
      @pull_back_ticks += 1
      has_poured = is_pan_empty or left <= longest_settling
      is_over = left == 0 or (has_poured and @kitchen.has_settled())
      @phase = if is_over { :tasting(Tasting(@kitchen.batch)) } else { :serving(left - 1) }
    }
    else => {}
  }
}
