// Keeps the voyage in the browser's storage, and its delta's number in the address.
import router
import storage
import ./game
import ./rules/journal { Journal, Shelf }
import ./rules/terrain { Number }

live shelf = storage.slot("voyages", Shelf {}, on.outside_change: hear_other_tab())

// What this tab last saved or loaded.
var kept = Journal { number: 1 }
live is_unsaved = game.voyage.has_begun() and game.voyage.acts.size != @kept.acts.size

pub fn random_number() -> Number { 1 + Random.below(terrain.delta_count) }

task start {
  linked = Number.of(router.query("delta")?.to_int() else 0)
  open(linked else @shelf.value.journals.last()?.number else random_number())
}

// Takes up the voyage in a delta, where it was left.
pub fn open(number: Number) {
  save()
  journal = @shelf.value.journal_for(number)
  load(journal)
  router.replace("?delta={number}")

  // This adds no acts, but makes the chart the last that would be pushed off the shelf.
  if game.voyage.has_begun() { @shelf.change(it => it.put(journal, journal.acts.size)) }
}

pub fn start_again(number: Number) {
  @shelf.change(it => it.tear_up(number))
  if number == game.number { load(Journal { number }) }
}

fn load(journal: Journal) {
  @kept = journal
  game.resume(journal)
}

fn save() {
  if not @is_unsaved { return }
  journal = Journal.of(game.number, game.voyage, game.helm.heading)
  saved = @kept.acts.size

  // This comes first, since `change` may report an outside change, which calls `save` again.
  @kept = journal
  @shelf.change(it => it.put(journal, saved))
  catch_up()
}

fn hear_other_tab() {
  save()
  catch_up()
}

// If another tab has sailed on in this delta, or started it again, this one joins it. A voyage that
// has only been pushed off the shelf goes on, and its next save puts it back.
fn catch_up() {
  journal = @shelf.value.find(game.number) else return
  if journal.acts != @kept.acts { load(journal) }
}

task save_often {
  run while @is_unsaved

  loop {
    await sleep(1s)
    save()
  }
}

task save_on_leaving {
  loop {
    await Window.wait_for(["pagehide", "blur"])
    save()

    // The slot holds on to what it couldn't save, and tries again at its next change.
    if @shelf.has_failed {
      @shelf.change(_ => {})
    }
  }
}
