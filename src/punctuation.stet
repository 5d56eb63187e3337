// The marks that people type in a cell, whether it lists ranges of rooms or spans of time.
import unicode

pub const separators = ascii_set(",;")

// Splits a list at its separators, and leaves out the items that are blank.
pub fn items_in(written: Str) -> List<Str> {
  written.split_in(separators).map(part => unicode.trim(part)).filter(part => part != "")
}

pub fn is_dash(char: Char) -> Bool { char is '-' | '–' | '—' }
