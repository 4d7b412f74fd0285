// What the browser keeps between visits. rules/records.stet says how that may change.
import json
import storage
import ./notice
import ./rules/attempt { Attempt }
import ./rules/choice { Choice }
import ./rules/records { Progress }
import ./rules/ring { Ring }

const storage_key = "measuring-urn"

live saved = storage.slot(
  storage_key,
  Progress(),
  from_text: records.read,
  on.outside_change: if damaged_text() is not none { notice.warn_of_damage() },
)

fn damaged_text() -> Text? {
  text = try Storage.get(:local, storage_key)
  if records.is_damaged(text) { text } else { none }
}

// Returns whether there was any. This goes around the slot, which won't write a value that it
// already has. The old text is kept where the slot keeps one that it can't read.
pub fn drop_damage() -> Bool {
  text = damaged_text() else return false
  _ = Storage.set(:local, "{storage_key}.unread", text)
  _ = Storage.set(:local, storage_key, json.encode(records.read(text) else Progress()))
  true
}

pub fn last_played() -> Choice? { choice.parse((try @saved.value.on_wheel).code) }

pub fn urn_left_in(chosen: Choice) -> List<Ring>? { @saved.value.urn_left_in(chosen.code()) }

pub fn piece_left_in(chosen: Choice) -> List<Ring> { @saved.value.piece_left_in(chosen.code()) }

pub fn keep_on_wheel(attempt: Attempt) { @saved.change(it => it.keep_on_wheel(attempt)) }

pub fn wins(chosen: Choice) -> List<List<Ring>> { @saved.value.wins_of(chosen) }

pub fn keep_win(attempt: Attempt) { @saved.change(it => it.keep_win(attempt)) }
