// Keeps the voyage in the browser's storage, and its delta's number in the address.
import router
import storage
import ./game
import ./rules/journal { Journal, Shelf }
import ./rules/terrain { Number }

live shelf = storage.slot("voyages", Shelf {}, on.outside_change: hear_other_tab())

// What this tab last saved or loaded.
var kept = Journal { number: 1 }

pub fn random_number() -> Number { 1 + Random.below(terrain.delta_count) }

task start {
  linked = Number.of(router.query("delta")?.to_int() else 0)
  open(linked else @shelf.value.journals.last()?.number else random_number())
}

// Takes up the voyage in a delta, where it was left.
pub fn open(number: Number) {
  save()
  load(@shelf.value.journal_for(number))
  router.replace("?delta={number}")
}

pub fn start_again() {
  number = game.number
  @shelf.change(it => it.tear_up(number))
  load(Journal { number })
}

fn load(journal: Journal) {
  @kept = journal
  game.resume(journal)
}

fn save() {
  if game.voyage.acts.size == @kept.acts.size { return }
  journal = Journal.of(game.number, game.voyage, game.helm.heading)
  saved = @kept.acts.size

  // This comes first, since `change` may report an outside change, which calls `save` again.
  @kept = journal
  @shelf.change(it => it.put(journal, saved))
  catch_up()
}

fn hear_other_tab() {
  save()
  catch_up()
}

// If another tab has sailed on in this delta, this one joins it.
fn catch_up() {
  journal = @shelf.value.journal_for(game.number)
  if journal.acts != @kept.acts { load(journal) }
}

task save_often {
  run while game.voyage.acts.size != @kept.acts.size

  loop {
    await sleep(1s)
    save()
  }
}

task save_on_leaving {
  loop {
    await Window.wait_for(["pagehide", "blur"])
    save()

    // The slot holds on to what it couldn't save, and tries again at its next change.
    if @shelf.has_failed {
      @shelf.change(_ => {})
    }
  }
}
