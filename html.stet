// Writes prose as HTML. This is a module of its own so that only the programs that import it have
// to grant the package `may use Html`.

pub module

import markup
import ./prose { spelled_out }
import ./punctuate { Prose }

// Returns the prose escaped, with each italic stretch in an `i` element.
pub fn to_html(finished: Prose) -> Html {
  var stretches = List<Html>()
  for spans in finished.spans.chunks_by(span => span.is_italic) {
    words = spelled_out(spans)
    stretches.push(if spans[0].is_italic { "<i>{words}</i>" } else { "{words}" })
  }

  "{stretches}"
}
