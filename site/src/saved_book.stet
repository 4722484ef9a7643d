// Keeps the book in the browser. Each entry has a key of its own, so that one that's damaged, or
// that another tab is saving, can't cost any of the others.
import json
import ./batch { Portion }
import ./book { Book, Entry, Mark, Standing, entry_for }
import ./kind { Kind }
import ./world { World }

pub const key_prefix = "best-bowl/"

pub fn open() -> Book {
  var book = Book()
  catch_up(edit book)
  book
}

// Takes in what's stored. Storage has no lock, so a tab that finished at the same moment as this
// one may have saved a worse bowl over ours, and then ours is put back.
pub fn catch_up(edit book: Book) {
  for kind in Kind.all {
    for portion in Portion.all {
      entry = Entry { kind, portion }
      if book.offer(entry, stored(entry) else continue) is :to_beat(best) { save(entry, best) }
    }
  }
}

// Judges the world's batch against the bests of every tab, and saves the result.
pub fn record(edit book: Book, world: World) -> Standing? {
  catch_up(edit book)
  standing = try book.judge(world)
  entry = entry_for(world)
  if standing != :cooks_batch and book.best(entry) is some(best) { save(entry, best) }
  standing
}

fn key_for(entry: Entry) -> Text { "{key_prefix}{entry.kind.name}/{entry.portion.name}" }

// An entry that can't be read counts as empty, and so does one that no batch could have earned.
fn stored(entry: Entry) -> Mark? {
  mark = try json.try_decode<Mark>(try Storage.get(:local, key_for(entry)))
  if mark.wasted <= entry.portion.kernels and mark.tenths > 0 { mark } else { none }
}

// If the browser refuses, the best is still in the book until the page is closed.
pub fn save(entry: Entry, best: Mark) {
  // It never writes over a bowl that it found to be as good.
  claim before Storage.set(_, _, _) { last stored(entry) returned found and best.beats(found) }

  if best.beats(stored(entry)) { _ = Storage.set(:local, key_for(entry), json.encode(best)) }
}
