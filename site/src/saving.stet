// Keeps the voyage in the browser's storage, and its delta's number in the address.
import router
import storage
import ./game
import ./rules/journal { Journal, Shelf }
import ./rules/terrain { Number }

live shelf = storage.slot("voyages", Shelf {}, on.outside_change: catch_up())

// What this tab last saved or loaded.
var kept = Journal { number: 1 }

pub fn random_number() -> Number { 1 + Random.below(terrain.delta_count) }

task start {
  linked = Number.of(router.query("delta")?.to_int() else 0)
  open(linked else @shelf.value.journals.last()?.number else random_number())
}

// Takes up the voyage in a delta, where it was left.
pub fn open(number: Number) {
  save()
  load(@shelf.value.journal_for(number))
  router.replace("?delta={number}")
}

pub fn start_again() {
  blank = Journal { number: game.number }
  load(blank)
  @shelf.change(it => it.put(blank))
}

fn load(journal: Journal) {
  @kept = journal
  game.resume(journal)
}

fn save() {
  if game.voyage.acts.size == @kept.acts.size { return }
  journal = Journal.of(game.number, game.voyage, game.helm.heading)
  @kept = journal
  @shelf.change(it => it.put(journal))
}

// If another tab has sailed on in this delta, this one joins it, and so never saves over its work.
fn catch_up() {
  journal = @shelf.value.journal_for(game.number)
  if journal.acts != @kept.acts { load(journal) }
}

task save_often {
  run while game.voyage.acts.size != @kept.acts.size

  loop {
    await sleep(1s)
    save()
  }
}

task save_on_leaving {
  loop {
    await Window.wait_for(["pagehide", "blur"])
    save()
  }
}
