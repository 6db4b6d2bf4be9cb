// Saves the picture, and only ever under a name that ends in .svg.
import file_details
import io
import ./sheet
import ./shortlist { Row }

pub type SaveError = failed(io.Error) | broken_link(Path) | wrong_ending(link: Path, target: Path)

// The picture is only drawn once it has somewhere to go.
pub fn save(path: Path, rows: [Row], captions: [Text]) {
  target = svg_target(path)
  picture = sheet.svg(rows, captions)
  io.save_or_print(target, add => add(picture)) catch e { fail SaveError.failed(e) }
}

// Follows any links, to the file that a save would replace.
fn svg_target(path: Path) -> Path {
  target = file_details.resolve_link(path) catch e {
    fail if is_link(path) { SaveError.broken_link(path) } else { SaveError.failed(e) }
  }

  if not has_svg_ending(target.encoded()) { fail SaveError.wrong_ending(path, target) }
  target
}

// It only chooses a message, so a name that can't be looked at doesn't count.
fn is_link(path: Path) -> Bool {
  details = file_details.metadata(path, follow: false) catch _ { return false }
  details?.kind == :link
}

pub fn has_svg_ending(name: [u8]) -> Bool {
  claim result == is_svg_name(name)

  name.lower_ascii().ends_with(".svg")
}

pub spec fn is_svg_name(name: [u8]) -> Bool { name is [.., '.', 's' | 'S', 'v' | 'V', 'g' | 'G'] }

const unsaved: LogLine = "coats: the picture wasn't saved"

pub fn SaveError.message(self) -> LogLine {
  match self {
    :failed(error) => "{unsaved}: {error}"
    :broken_link(link) => "{unsaved}: {link} is a link that can't be followed to an .svg file"
    :wrong_ending(link, target) =>
      "{unsaved}: {link} is a link to {target}, which doesn't end in .svg"
  }
}
