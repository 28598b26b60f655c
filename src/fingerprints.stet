// A page's fingerprint stands for all that a proofreader sees on it. An inspection saves the
// fingerprint and not a flag, so whatever shifts a page also voids its inspection.
import codec
import json
import sha256
import ./layout { Format }
import ./pages { Page }

pub type Fingerprint = Text where it.size == 32

// Returns one for each page. Whether a page is the last counts too, or a book could lose its ending
// with no page to inspect.
pub fn of_pages(all: [Page], format: Format) -> List<Fingerprint> {
  List.filled_by(all.size, at => {
    is_last = at == all.size - 1
    hash("{format.column_height} {format.columns_per_page} {is_last} {json.encode(all[at])}")
  })
}

// Stands for all that a release of these pages would hold.
pub fn of_edition(revision: Int, grade: Int, page_prints: [Fingerprint]) -> Fingerprint {
  hash("{revision} {grade} {page_prints.join(" ")}")
}

fn hash(text: Str) -> Fingerprint { codec.hex(sha256.sha256(text)[..16]) }
