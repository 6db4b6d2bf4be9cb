import cli
import io
import ./genes { Parent }
import ./litter
import ./notation
import ./report
import ./sheet

// Lists the coat colors that two dogs' puppies may have, with the chance of each, and saves a
// picture of them.
//
// A genotype has two alleles at each of six loci, as in "E/e B/b D/D ky/ky at/at M/m". The alleles
// are Em E e, B b, D d, KB kbr ky, Ay aw at a, M m. Write one that you don't know as an either-or,
// as in B/B|b.
data Options {
  mother: Text,    // her genotype, in quotes
  father: Text,    // his genotype, in quotes
  out: cli.File?,  // where to save the SVG picture (litter.svg if not given)
}

Options is cli.Cli {
  mother as "MOTHER", father as "FATHER", out as "-o --out FILE"
}

// Returns none after printing what's wrong.
fn read_parent(whose: Str, typed: Str) -> Parent? {
  notation.parse(typed) catch mistake {
    io.print_error("coats: {report.rejection(whose, typed, mistake)}")
    return none
  }
}

fn main() -> u8 {
  options = cli.read<Options>("coats") catch e { return cli.report(e) }
  (some(mother), some(father)) =
    (read_parent("mother", options.mother), read_parent("father", options.father)) else return 2

  outcomes = litter.cross(mother, father)
  notes = report.notes(outcomes, mother, father)
  io.with_stdout(add => add(report.listing(outcomes, notes))) catch e {
    return io.report(1, "coats: the list is incomplete: {e}")
  }

  captions = ["Mother: {notation.written(mother)}", "Father: {notation.written(father)}"] + notes
  path: Path = if options.out is some(file) { file.path() } else { "litter.svg" }
  picture = sheet.svg(outcomes, captions)
  io.save_or_print(path, add => add(picture)) catch e {
    return io.report(1, "coats: the picture wasn't saved: {e}")
  }

  io.report(0, "Saved the picture as {path}")
}
