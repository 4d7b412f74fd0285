// What the page has to say for the moment, in place of its usual message: why a move was refused,
// what a hint did, what a link brought, or that the save is damaged.
import ./words

var said: Text? = none
var warns_of_damage = false

pub live text: Text? = if @warns_of_damage { words.with_damage_warning(@said) } else { @said }

// This takes the place of all that was said before, including any warning.
pub fn set(sentence: Text?) {
  @said = sentence
  @warns_of_damage = false
}

pub fn clear() { set(none) }

// The warning follows whatever has been said.
pub fn warn_of_damage() { @warns_of_damage = true }
