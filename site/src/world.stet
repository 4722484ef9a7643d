// The whole world: a kitchen, and the person who's using it.
import shading { Vec2 }
import ./batch { Portion }
import ./hand { Grip, grip_at }
import ./kitchen { Kitchen }
import ./moves { Move }
import ./physics/physics { tick_seconds }

// What the person can do. The pointer's places are on the stage.
pub type Input = move(Move) | press(Vec2) | point(Vec2) | release | scoop(Portion)

pub type World {
  pub readonly kitchen: Kitchen,
  pub readonly portion: Portion = :regular,
  pub readonly grip: Grip? = none,
  pub readonly pointer: Vec2? = none,
  ticks: Int = 0,
  seed: Int,
}

pub fn World.new(seed: Int) -> World { World { kitchen: Kitchen(:regular, seed), seed } }

// The time for animations. It starts again each hour, before an F32 gets too coarse for them.
pub fn World.seconds(self) -> F32 { F32(@ticks % 216_000) * tick_seconds }

pub fn World.handle(edit self, input: Input) {
  match input {
    :move(move) => @make(move)
    :press(at) => {
      @let_go()
      @grip = grip_at(at, @kitchen)
      if @grip is none { @kitchen.flick(at) }
    }
    :point(at) => {
      @pointer = at
      for move in @grip?.drag_to(at) else [] { @make(move) }
    }
    :release => @let_go()
    :scoop(portion) => @start_batch(portion)
  }
}

fn World.make(edit self, move: Move) { move.make(edit @kitchen) }

fn World.let_go(edit self) {
  if @grip.take() is some(grip) and grip.let_go(@kitchen) is some(move) { @make(move) }
}

fn World.start_batch(edit self, portion: Portion) {
  @seed += 1
  @portion = portion
  @kitchen = Kitchen(portion, @seed)
  @grip = none
}

pub fn World.tick(edit self) {
  @ticks += 1
  @kitchen.tick()
}
