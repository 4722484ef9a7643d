// The book, which has the best bowl for each kind of corn and size of scoop.
import json { Json }
import ./batch { Portion }
import ./kind { Kind }
import ./world { World }

pub data Entry { kind: Kind, portion: Portion }

// What a bowl is judged by. The time is in tenths of a second, just as it's shown.
pub data Mark { wasted: Size, tenths: Size }
pub Mark is Json { is_saved = true }

// Any bowl beats an empty entry.
pub fn Mark.beats(self, best: Mark?) -> Bool {
  claim result == (best is not some(other) or (@wasted, @tenths) < (other.wasted, other.tenths))

  other = best else return true
  @wasted < other.wasted or (@wasted == other.wasted and @tenths < other.tenths)
}

// How a finished batch stands against the book.
pub type Standing = new_best | to_beat(Mark) | cooks_batch

pub type Book { bests: Map<Entry, Mark> = Map() }
  // A best is never lost, never wastes more, and only takes longer by wasting less.
  claim every method {
    every entry, before in old @bests {
      @bests.get(entry) is some(now)
        and now.wasted <= before.wasted
        and (now.tenths <= before.tenths or now.wasted < before.wasted)
    }
  }

pub fn Book.new() -> Book { Book {} }

pub fn Book.best(self, entry: Entry) -> Mark? { @bests.get(entry) }

// Keeps a mark if it beats the entry's best.
pub fn Book.offer(edit self, entry: Entry, mark: Mark) -> Standing {
  spec best = (old self).best(entry)
  claim if mark.beats(best) {
    result == :new_best and @best(entry) == mark
  } else {
    result is :to_beat(shown) and shown == best and identical(self, old self)
  }

  claim every other: Entry { other == entry or @best(other) == (old self).best(other) }

  if @best(entry) is some(kept) and not mark.beats(kept) { return :to_beat(kept) }
  @bests[entry] = mark
  :new_best
}

pub fn entry_for(world: World) -> Entry { Entry { kind: world.kind(), portion: world.portion } }

// Counts the world's batch, if its plates have come and the person cooked it alone.
pub fn Book.judge(edit self, world: World) -> Standing? {
  claim (result is none) == (world.phase is not :tasting(_))
  claim (result == :cooks_batch) == (world.phase is :tasting(_) and world.is_cooks_batch)

  // The person's bowl becomes the best just if it beats the old one.
  claim if world.phase is :tasting(_) and not world.is_cooks_batch {
    mark = Mark { wasted: world.kitchen.batch.wasted(), tenths: world.tenths() }
    best = (old self).best(entry_for(world))
    if mark.beats(best) {
      result == :new_best and @best(entry_for(world)) == mark
    } else {
      result is some(:to_beat(shown)) and shown == best and identical(self, old self)
    }
  }

  // No entry gets the cook's batch, an unfinished one, or one of another kind or size.
  claim every entry: Entry {
    @best(entry) == (old self).best(entry)
      or (world.phase is :tasting(_)
        and not world.is_cooks_batch
        and world.charge is :person
        and entry.kind == world.kitchen.batch.kind
        and entry.portion.kernels == world.kitchen.batch.scoop)
  }

  :tasting(tasting) = world.phase else return none
  if world.is_cooks_batch { return :cooks_batch }
  @offer(entry_for(world), Mark { wasted: tasting.score.wasted, tenths: world.tenths() })
}
