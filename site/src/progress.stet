// What the browser keeps between visits. rules/records.stet says how that may change.
import storage
import ./rules/attempt { Attempt }
import ./rules/choice { Choice }
import ./rules/records { Progress }
import ./rules/ring { Ring }

live saved = storage.slot("measuring-urn", Progress(), from_text: records.read)

pub fn last_played() -> Choice? { choice.parse((try @saved.value.on_wheel).code) }

pub fn urn_left_in(chosen: Choice) -> List<Ring>? { @saved.value.urn_left_in(chosen.code()) }

pub fn piece_left_in(chosen: Choice) -> List<Ring> { @saved.value.piece_left_in(chosen.code()) }

pub fn keep_on_wheel(attempt: Attempt) { @saved.change(it => it.keep_on_wheel(attempt)) }

pub fn wins(chosen: Choice) -> List<List<Ring>> { @saved.value.wins_of(chosen) }

pub fn keep_win(attempt: Attempt) { @saved.change(it => it.keep_win(attempt)) }
