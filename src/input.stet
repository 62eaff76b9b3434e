// Reading JSON that people wrote, with errors that say where the mistake is.
import json { Json }

pub data Invalid { place: Text, reason: Text }

pub Invalid is Shown {
  fn text(self) -> Text {
    if @place.is_empty() { @reason } else { "{@place}: {@reason}" }
  }
}

// A misspelled field is refused, since skipping it would drop a note or a fact without a word.
pub fn decode<T: Json + Owned>(source: [u8]) -> T {
  json.decode_strict<T>(source) catch e {
    fail Invalid { place: e.path, reason: without_line_number("{e.reason}") }
  }
}

// Some reasons begin with a line of `source`, which misleads when that's one line of a longer file.
fn without_line_number(reason: Str) -> Text {
  if reason.starts_with("line ") and reason.cut_text(": ").1 is some(rest) { rest } else { reason }
}
