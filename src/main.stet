// The command's steps, and the claims on what a whole run may print and save.
import cli
import file_details
import io
import ./command_line { Options }
import ./description
import ./family { Dog, Family }
import ./litter
import ./mistakes
import ./picture_file
import ./report
import ./sheet
import ./shortlist { Row }

fn main() -> u8 {
  // Nothing is saved unless both parents and all the puppies were accepted.
  claim before io.save_or_print(_, _) {
    any cli.read<Options>(_, _, _, _, _) returned options { are_valid(options) }
  }

  // The picture is only ever saved under a name that ends in .svg, once any links are followed.
  claim before io.save_or_print(out, _) {
    out is some(name)
      and picture_file.is_svg_name(name.bytes)
      and any file_details.resolve_link(_) returned target { target.bytes == name.bytes }
  }

  // A command that's refused lists nothing, and changes no file.
  claim if result == 2 { print_list never called and io.save_or_print never called }

  claim never uses files except [file_details.resolve_link, file_details.metadata, io.save_or_print]
  claim never uses Stdout except [print_list, io.save_or_print, cli.read, cli.report]

  // What's printed and drawn is the next litter of the family that was typed, and some pair of dogs
  // fits that family, so the list isn't empty.
  claim before print_list(rows, _) {
    any cli.read<Options>(_, _, _, _, _) returned options { is_litter(rows, options) }
  }

  claim before sheet.svg(rows, _) {
    any cli.read<Options>(_, _, _, _, _) returned options { is_litter(rows, options) }
  }

  // It only reports success once the list is printed and the picture is saved.
  claim if result == 0 { print_list returned _ and io.save_or_print returned _ }

  // The command line is always read, unless it has a mistyped option.
  claim cli.read<Options> called or command_line.overlooked_mistake returned some(_)

  // A valid family is never turned away: it succeeds unless printing or saving fails, or the
  // picture's name can't be followed to one that ends in .svg.
  claim not (any cli.read<Options>(_, _, _, _, _) returned options { are_valid(options) })
    or result == 0
    or print_list failed _
    or io.save_or_print failed _
    or file_details.resolve_link failed _
    or any file_details.resolve_link(_) returned target {
      not picture_file.is_svg_name(target.bytes)
    }

  options = command_line.read() catch e { return command_line.refuse(e) }
  family = read_family(options) else return 2
  outcomes = litter.cross(family)
  notes = report.notes(outcomes, family)
  rows = shortlist.rows(outcomes, options.chosen_top())
  print_list(rows, notes) catch e { return io.report(1, "coats: the list is incomplete: {e}") }

  path = options.picture_path()
  picture_file.save(path, rows, report.captions(family) + notes) catch e {
    return io.report(1, e.message())
  }

  io.report(0, "Saved the picture as {path}")
}

// Returns none after printing what's wrong.
fn read_family(options: Options) -> Family? {
  claim if result is some(family) {
    typed_family(options) == family and litter.is_possible(family)
  }

  claim if are_valid(options) { result is not none }

  mother = read_parent(:mother, options.mother.text())
  father = read_parent(:father, options.father.text())
  had = options.had_texts()
  {
    puppies = description.puppies(had)
    description.family_of(try mother, try father, puppies)
  } catch e {
    io.print_error("coats: {mistakes.rejection(:had, had[e.source], e.mistake)}")
    return none
  }
}

// Returns none after printing what's wrong.
fn read_parent(source: mistakes.Source, typed: Str) -> Dog? {
  claim if result is some(dog) { description.parent(typed) returns parsed and parsed == dog }
  claim if description.parent(typed) succeeds { result is not none }

  description.parent(typed) catch mistake {
    io.print_error("coats: {mistakes.rejection(source, typed, mistake)}")
    return none
  }
}

fn print_list(rows: [Row], notes: [Text]) {
  claim if succeeds { io.printed() == report.listing(rows, notes) }

  list = report.listing(rows, notes)
  io.with_stdout(add => add(list))
}

// The family that was typed, or none if any of it is refused.
spec fn typed_family(options: Options) -> Family? {
  if description.parent(options.mother.text()) returns mother
      and description.parent(options.father.text()) returns father
      and description.puppies(options.had_texts()) returns puppies
      and description.family_of(mother, father, puppies) returns family {
    family
  } else {
    none
  }
}

spec fn are_valid(options: Options) -> Bool { typed_family(options) is not none }

spec fn is_litter(rows: [Row], options: Options) -> Bool {
  typed_family(options) is some(family)
    and litter.is_possible(family)
    and rows == shortlist.rows(litter.cross(family), options.chosen_top())
}
