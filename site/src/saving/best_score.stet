// The most calves that the player has had in a whole game, in any tab.
import storage

const key = "best"

live slot = storage.slot(key, 0)

// This is 0 until a game has been played to its end.
pub live calves = @slot.value

// `final_score` is none for a game that's still going. Call this all the same, since it tries again
// to save a best score that the browser refused.
pub fn update(final_score: Int?) {
  // A slot whose save has failed takes nothing from other tabs, so this reads the storage itself.
  stored = Storage.get(:local, key)?.to_int() else 0
  best = max(max(stored, @slot.value), final_score else 0)
  if best > 0 { @slot.set(best) }
}
