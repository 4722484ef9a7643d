// The help and Best bowls. One of them is open for just as long as the world is paused.
import ./best_bowls { BestBowls }
import ./help { Help }
import ./session { send }

pub type Reading = help | best_bowls

// The one that was opened last.
var reading = Reading.help

pub fn open(what: Reading) {
  // A tab that was frozen hasn't heard what the others saved.
  if what is :best_bowls { session.catch_up() }
  @reading = what
  send(:pause)
}

pub view Dialogs() {
  if session.world.is_paused {
    match @reading {
      :help => <Help on.close={send(:resume)}/>
      :best_bowls => <BestBowls book={session.book} on.close={send(:resume)}/>
    }
  }
}
