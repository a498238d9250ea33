// Finished text, and the forms in which a caller can take it.

import ./conventions { Pair }

pub type Role = words | verbatim | space | opening(Pair) | closing(Pair)

pub data Span { text: Text, role: Role }

pub data Prose { spans: List<Span> }

// Returns the prose as plain text.
pub fn Prose.text(self) -> Text {
  var out = ""
  for span in @spans { out.add(span.text) }
  out
}
