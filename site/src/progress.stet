// What the browser keeps between visits. rules/records.stet says how that may change.
import json
import storage
import ./notice
import ./rules/attempt { Attempt }
import ./rules/choice { Choice }
import ./rules/records { Progress }
import ./rules/ring { Ring }
import ./rules/salvage

const storage_key = "measuring-urn"

live saved = storage.slot(
  storage_key,
  Progress(),
  from_text: progress_in,
  on.outside_change: if is_damaged() { notice.warn_of_damage() },
)

fn progress_in(text: Str) -> Progress? { salvage.read(text).progress }

fn is_damaged() -> Bool {
  Storage.get(:local, storage_key) is some(text) and salvage.read(text).is_damaged
}

// Returns whether there was any. This goes around the slot, which won't write a value that it
// already has. The old text is kept where the slot keeps one that it can't read.
pub fn drop_damage() -> Bool {
  text = Storage.get(:local, storage_key) else return false
  reading = salvage.read(text)
  if not reading.is_damaged { return false }
  _ = Storage.set(:local, "{storage_key}.unread", text)
  _ = Storage.set(:local, storage_key, json.encode(reading.progress else Progress()))
  true
}

pub fn last_played() -> Choice? { choice.parse((try @saved.value.on_wheel).code) }

pub fn urn_left_in(chosen: Choice) -> List<Ring>? { @saved.value.urn_left_in(chosen.code()) }

pub fn piece_left_in(chosen: Choice) -> List<Ring> { @saved.value.piece_left_in(chosen.code()) }

pub fn keep_on_wheel(attempt: Attempt) { @saved.change(it => it.keep_on_wheel(attempt)) }

pub fn wins(chosen: Choice) -> List<List<Ring>> { @saved.value.wins_of(chosen) }

pub fn keep_win(attempt: Attempt) { @saved.change(it => it.keep_win(attempt)) }
