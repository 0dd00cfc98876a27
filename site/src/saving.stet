// Keeps the voyage in the browser's storage, and its delta's number in the address.
import router
import storage
import ./game
import ./rules/backlog { Backlog }
import ./rules/journal { Journal }
import ./rules/naming { NamedChart }
import ./rules/shelf { Shelf }
import ./rules/terrain { Number }
import ./store

live other_tabs = storage.watch(store.key, on.outside_change: hear_other_tab())

var backlog = Backlog()

// The voyage as this tab last loaded it, added it to the backlog, or caught up with it. Whatever
// the game has that differs from this is still to be noted.
var kept = Journal { number: 1 }
live has_new_acts = game.voyage.has_begun() and game.voyage.acts.size != @kept.acts.size
live has_changed = @has_new_acts or game.voyage.has_begun() and game.helm.heading != @kept.heading

// The open chart's name, and all the charts that have one.
pub live name = @kept.name
pub var named_charts = List<NamedChart>()

pub fn random_number() -> Number { 1 + Random.below(terrain.delta_count) }

// The shelf as it will be once this tab has saved.
fn shelf() -> Shelf { @backlog.applied_to(store.read()) }

task start {
  linked = Number.of(router.query("delta")?.to_int() else 0)
  open(linked else shelf().journals.last()?.number else random_number())
}

// Takes up the voyage in a delta, where it was left.
pub fn open(number: Number) {
  note_changes()
  latest = shelf()
  journal = latest.find(number) else Journal { number, serial: Clock.now().ms() }
  load(journal)
  @named_charts = naming.named_charts(latest)
  router.replace("?delta={number}")

  // The bare address returns to the chart that was last opened, unless that's blank and unnamed.
  if game.voyage.has_begun() or journal.name is not none { @backlog.reopen(journal) }
  save()
}

pub fn start_again(number: Number) {
  @backlog.tear_up(store.read().journal_for(number), Clock.now().ms())
  if number == game.number { load(Journal { number }) }
  save()
}

// A voyage that's missing from the shelf is put back with its name, or it would seem torn up.
pub fn rename(name: Text?) {
  note_changes()
  @backlog.rename(shelf().find(game.number) else @kept, name, Clock.now().ms())
  save()
}

fn load(journal: Journal) {
  @kept = journal
  game.resume(journal)
}

fn note_changes() {
  if not @has_changed { return }
  journal = @kept.with_acts_of(game.voyage).steered(game.helm.heading, Clock.now().ms())
  @backlog.put(journal, @kept.acts.size)
  @kept = journal
}

fn save() {
  note_changes()
  if @backlog.is_empty() { return }
  latest = shelf()
  if store.write(latest) { @backlog = Backlog() }
  catch_up(latest)
}

// A save that failed isn't tried again here, or two idle tabs would both write at this moment.
fn hear_other_tab() {
  if @has_new_acts { save() } else { catch_up(shelf()) }
}

// If another tab has sailed on in this delta, or started it again, this one joins it. A voyage that
// is just missing from the shelf goes on, and its next save puts it back.
fn catch_up(latest: Shelf) {
  @named_charts = naming.named_charts(latest)
  journal = latest.find(game.number) else return
  if journal.acts != @kept.acts { return load(journal) }

  // A new name or heading alone doesn't stop the boat, or turn it. So the heading stays this tab's
  // own, or it would seem to have turned, and would save over the other's. But the heading's time
  // is the other tab's, so that this one's next turn counts as later, whatever the clock says.
  @kept = Journal { ..journal, heading: @kept.heading }
}

task save_often {
  run while @has_changed

  loop {
    await sleep(1s)
    save()
  }
}

task save_on_leaving {
  loop {
    await Window.wait_for(["pagehide", "blur"])
    save()
  }
}
