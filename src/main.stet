import cli
import file_details
import io
import system
import ./description
import ./family { Dog, Family }
import ./litter
import ./picture_file
import ./report
import ./sheet
import ./shortlist { Row, Top }
import ./typos

// Lists the coat colors that two dogs' puppies may have, with the chance of each, and saves a
// picture of them.
//
// A genotype has two alleles at each of six loci, as in "E/e B/b D/D ky/ky at/at M/m". The alleles
// are Em E e, B b, D d, KB kbr ky, Ay aw at a, M m. Write one that you don't know as an either-or,
// as in B/B|b.
//
// A parent may instead be the word looks and a coat's name, as the list prints it but with no
// "(hidden ...)" part. A semicolon and any tested loci may follow, as in "looks red; B/b".
//
// Give --had the names of up to 20 puppies that these two have had, as in "black, black, liver".
// Give whole litters, since picking unusual puppies skews the chances.
//
// --top N shows the N likeliest coats, and any that tie with the last. If two or more are left,
// they're summed up on one line and one card. N is from 1 to 999, and the last one given is used.
//
// The picture is an SVG, so its name must end in .svg. It replaces any file of that name.
// If --out is repeated, the last name is used.
data Options {
  mother: cli.AnyText,     // her genotype or looks, in quotes
  father: cli.AnyText,     // his genotype or looks, in quotes
  had: List<cli.AnyText>,  // their earlier puppies, with commas between
  top: List<TopText>,      // show just the N likeliest coats
  out: List<SvgFile>,      // where to save the picture (litter.svg if not given)
}

// The genotypes are AnyText so that one like "-/e" is rejected with its position, and not as an
// unknown option. That leaves mistyped options to typos.stet, which has to know of any new one.
// `had` is AnyText too, so that a name with a dash is rejected with its position.
// `top` and `out` are Lists so that every value that's given is checked, and not just the last.
Options is cli.Cli {
  mother as "MOTHER",
  father as "FATHER",
  had as "--had PUPPIES",
  top as "--top N",
  out as "-o --out FILE"
}

// It's read as text, since std/cli would let a number have a sign.
type TopText = Text where parse_top(it) is not none

fn parse_top(typed: Str) -> Top? { Top.of(try typed.parse_digits(10)) }

fn chosen_top(options: Options) -> Top? { parse_top(try options.top.last()) }

type SvgFile = cli.File
  where picture_file.has_svg_ending(it.path().bytes),
    "the picture is an SVG, so its name must end in .svg"

// Prints what's wrong with the command line, and returns the exit code.
fn refuse(error: cli.Error) -> u8 {
  if is_about_top_number(error, Env.args().map(it => "{it}")) {
    return cli.report(cli.invalid("coats", "--top: N must be a whole number from 1 to 999"))
  }

  code = cli.report(error)

  // A name such as "-" is refused before its ending is looked at.
  if error.reason is :no_path | :value_starts_with_dash {
    io.print_error("The picture is an SVG, so its name must end in .svg.")
  }

  code
}

fn is_about_top_number(error: cli.Error, arguments: [Text]) -> Bool {
  if error.reason is :invalid | :missing_value | :value_starts_with_dash {
    return "{error.name}" == "--top"
  }

  // If N is forgotten, --top takes a parent in its place, and std/cli only says that one is
  // missing.
  error.reason is :too_few and any at in 1..arguments.size {
    arguments[at - 1] == "--top" and parse_top(arguments[at]) is none
  }
}

// Returns none after printing what's wrong.
fn read_parent(whose: Str, typed: Str) -> Dog? {
  claim if result is some(dog) { description.parent(typed) returns parsed and parsed == dog }
  claim if description.parent(typed) succeeds { result is not none }

  description.parent(typed) catch mistake {
    part = if mistake.problem.is_in_name() { "look" } else { "genotype" }
    io.print_error("coats: {report.rejection("{whose}'s {part}", typed, mistake)}")
    return none
  }
}

fn had_texts(options: Options) -> List<Text> { options.had.map(it => "{it.text()}") }

// Returns none after printing what's wrong.
fn read_family(options: Options) -> Family? {
  claim if result is some(family) { describes(options, family) and litter.is_possible(family) }
  claim if are_valid(options) { result is not none }

  mother = read_parent("mother", options.mother.text())
  father = read_parent("father", options.father.text())
  had = had_texts(options)
  {
    puppies = description.puppies(had)
    description.family_of(try mother, try father, puppies)
  } catch e {
    io.print_error("coats: {report.rejection("--had", had[e.source], e.mistake)}")
    return none
  }
}

fn print_list(rows: [Row], notes: [Text]) {
  claim if succeeds { io.printed() == report.listing(rows, notes) }

  list = report.listing(rows, notes)
  io.with_stdout(add => add(list))
}

fn main() -> u8 {
  // Nothing is saved unless both parents and all the puppies were accepted.
  claim before io.save_or_print(_, _) {
    any cli.read<Options>(_, _, _, _, _) returned options { are_valid(options) }
  }

  // The picture is only ever saved under a name that ends in .svg, once any links are followed.
  claim before io.save_or_print(out, _) {
    out is some(name)
      and picture_file.is_svg_name(name.bytes)
      and any file_details.resolve_link(_) returned target { target.bytes == name.bytes }
  }

  // A command that's refused lists nothing, and changes no file.
  claim if result == 2 { print_list never called and io.save_or_print never called }

  claim never uses files except [file_details.resolve_link, file_details.metadata, io.save_or_print]
  claim never uses Stdout except [print_list, io.save_or_print, cli.read, cli.report]

  // What's printed and drawn is the next litter of the family that was typed, and some pair of dogs
  // fits that family, so the list isn't empty.
  claim before print_list(rows, _) {
    any cli.read<Options>(_, _, _, _, _) returned options { is_litter(rows, options) }
  }

  claim before sheet.svg(rows, _) {
    any cli.read<Options>(_, _, _, _, _) returned options { is_litter(rows, options) }
  }

  // It only reports success once the list is printed and the picture is saved.
  claim if result == 0 { print_list returned _ and io.save_or_print returned _ }

  // The command line is always read, unless it has a mistyped option.
  claim cli.read<Options> called or typos.complaint returned some(_)

  // A valid family is never turned away: it succeeds unless printing or saving fails, or the
  // picture's name can't be followed to one that ends in .svg.
  claim not (any cli.read<Options>(_, _, _, _, _) returned options { are_valid(options) })
    or result == 0
    or print_list failed _
    or io.save_or_print failed _
    or file_details.resolve_link failed _
    or any file_details.resolve_link(_) returned target {
      not picture_file.is_svg_name(target.bytes)
    }

  if typos.complaint(Env.args().map(it => "{it}")) is some(message) {
    return refuse(cli.invalid("coats", system.unquoted_line(message)))
  }

  options = cli.read<Options>("coats") catch e { return refuse(e) }
  family = read_family(options) else return 2
  outcomes = litter.cross(family)
  notes = report.notes(outcomes, family)
  rows = shortlist.rows(outcomes, chosen_top(options))
  print_list(rows, notes) catch e { return io.report(1, "coats: the list is incomplete: {e}") }

  path: Path = if options.out.last() is some(file) { file.path() } else { "litter.svg" }
  picture_file.save(path, rows, report.captions(family) + notes) catch e {
    return io.report(1, e.message())
  }

  io.report(0, "Saved the picture as {path}")
}

spec fn are_valid(options: Options) -> Bool {
  description.parent(options.mother.text()) returns mother
    and description.parent(options.father.text()) returns father
    and description.puppies(had_texts(options)) returns puppies
    and description.family_of(mother, father, puppies) succeeds
}

spec fn describes(options: Options, family: Family) -> Bool {
  description.parent(options.mother.text()) returns mother
    and description.parent(options.father.text()) returns father
    and description.puppies(had_texts(options)) returns puppies
    and description.family_of(mother, father, puppies) returns typed
    and family == typed
}

spec fn is_litter(rows: [Row], options: Options) -> Bool {
  any family: Family {
    describes(options, family)
      and litter.is_possible(family)
      and rows == shortlist.rows(litter.cross(family), chosen_top(options))
  }
}
