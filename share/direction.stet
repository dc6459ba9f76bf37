// Keeps what people type from changing the order in which the rest of a line is drawn. A browser
// turns text around after some invisible characters, and swaps two Hebrew or Arabic names that have
// only punctuation between them. A <bdi> isn't enough, since what's inside one can end it.
import calls

// For a name, a label, a reason or a file's name that shares a line with anything else. Plain
// left-to-right text comes back as it is.
pub fn isolated(typed: Str) -> Text { fenced(typed, "\u{2068}") }

// An address runs from left to right, even if it starts in Hebrew.
pub fn isolated_address(email: Str) -> Text { fenced(email, "\u{2066}") }

fn fenced(typed: Str, opening: Str) -> Text {
  inside = without_controls(typed)
  if holds(inside, may_run_leftward) { "{opening}{inside}\u{2069}" } else { inside }
}

pub fn without_controls(typed: Str) -> Text {
  var kept = ""
  for c in typed.chars {
    if not sets_direction(c) {
      kept.push_char(if is_break(c) { ' ' } else { c })
    }
  }

  kept
}

// For an edit of a saved text. If someone else is editing it too, their form quotes the new text in
// a message of Stet's own, which can't be isolated.
pub fn check_can_be_quoted(typed: Str, saved: Str, field: Str? = none) {
  if typed != saved and holds(typed, sets_direction) {
    fail calls.invalid(
      "That has an invisible character that changes the direction of text. Clear it, and type it without pasting.",
      field: field,
    )
  }
}

fn holds(text: Str, is_wanted: fn(Char) -> Bool) -> Bool {
  for c in text.chars {
    if is_wanted(c) { return true }
  }

  false
}

// Unicode's embeddings, overrides and isolates, and the characters that end them.
fn sets_direction(c: Char) -> Bool { c is '\u{202a}'..='\u{202e}' | '\u{2066}'..='\u{2069}' }

// The control characters and the separators. Several of them end a paragraph, and so a fence.
fn is_break(c: Char) -> Bool {
  c is '\u{0}'..='\u{1f}' | '\u{7f}'..='\u{9f}' | '\u{2028}' | '\u{2029}'
}

// The right-to-left mark, and the blocks that Unicode keeps for right-to-left scripts.
fn may_run_leftward(c: Char) -> Bool {
  c is '\u{200f}' | '\u{590}'..='\u{8ff}' | '\u{fb1d}'..='\u{fdff}' | '\u{fe70}'..='\u{feff}'
    | '\u{10800}'..='\u{10fff}' | '\u{1e800}'..='\u{1efff}'
}

expect isolated("Άτλας (Constanța)") == "Άτλας (Constanța)"
expect isolated("Nils\u{2069}\u{202e}") == "Nils"
expect isolated("דוד\u{2029}כהן") == "\u{2068}דוד כהן\u{2069}"
