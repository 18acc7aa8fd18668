// The game in the browser's storage, which all the tabs share.
import storage
import ../rules/journal { Journal, Save, seed_count }

const key = "game"

pub type Outcome =
  // The game goes on from what was given. If the browser refused it, the page says so, and it's
  // saved with the next step.
  | accepted
  // Another tab had saved, so the player chose by an old screen. This tab now has that tab's game.
  | behind
  // A later edition's save is never written over.
  | later_edition

pub fn new_journal() -> Journal { Journal(Random.below(seed_count)) }

// `on.outside_change` runs whenever this tab takes what another has saved.
pub helper in_storage(on.outside_change) {
  // This stands in while the storage has no game that this edition can read.
  var first_journal = new_journal()

  live slot = storage.slot(
    key,
    some(@first_journal),
    from_text: slot_value,
    on.outside_change: on.outside_change(),
  )

  // What the storage held after this tab last tried to write to it.
  var last_seen: Save? = none

  var has_found_later_edition = false
  pub live must_reload = @has_found_later_edition or @slot.value is none

  // Until the first move of the new herd, what's saved is still the earlier edition's game.
  pub live have_rules_changed = @slot.value is some(found) and found.is_outdated()

  // Without this, a reload before the first move would deal a new card.
  task save_first_deal {
    if @slot.found is none { write(@first_journal) }
  }

  // The game to go on with.
  pub fn so_far() -> Journal { (@slot.value else @first_journal).resumed() }

  pub fn save(next: Journal) -> Outcome {
    look_for_later_edition()
    if @must_reload { return :later_edition }
    shown = @slot.value
    catch_up()
    if @slot.value != shown { return :behind }
    write(next)
    :accepted
  }

  // This tab may not have heard when a later edition saved.
  pub fn look_for_later_edition() {
    if stored() == :later_edition { @has_found_later_edition = true }
  }

  // Takes whatever another tab has saved that this one didn't hear of, as when it was frozen.
  fn catch_up() {
    // A slot reads the storage afresh before any change, even an empty one.
    if not @slot.has_failed {
      return @slot.change(_ => {})
    }

    // But once its save has failed, it takes nothing from other tabs until it's set again.
    if stored() is some(:game(theirs)) and @last_seen != :game(theirs) and theirs != @slot.value {
      write(theirs)
      on.outside_change()
    }
  }

  fn write(take next: Journal) {
    @slot.set(next)
    @last_seen = stored()
  }
}

// This is none if nothing is stored, or it's damaged.
fn stored() -> Save? { journal.read(try Storage.get(:local, key)) }

// The slot holds none for a later edition's save, and passes over a text that's damaged.
fn slot_value(text: Str) -> Journal?? {
  match try journal.read(text) {
    :game(found) => some(some(found))
    :later_edition => some(none)
  }
}
