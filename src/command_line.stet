// Reads the command line, and says what's wrong with one that's refused.
import cli
import io
import system
import ./picture_file { has_svg_ending }
import ./shortlist { Top }
import ./typos

// Lists the coat colors that two dogs' puppies may have, with the chance of each, and saves a
// picture of them.
//
// A genotype has two alleles at each of six loci, as in "E/e B/b D/D ky/ky at/at M/m". The alleles
// are Em E e, B b, D d, KB kbr ky, Ay aw at a, M m. Write one that you don't know as an either-or,
// as in B/B|b.
//
// A parent may instead be the word looks and a coat's name, as the list prints it but with no
// "(hidden ...)" part. A semicolon and any tested loci may follow, as in "looks red; B/b".
//
// Give --had the names of up to 20 puppies that these two have had, as in "black, black, liver".
// Give whole litters, since picking unusual puppies skews the chances.
//
// --top N shows the N likeliest coats, and any that tie with the last. If two or more are left,
// they're summed up on one line and one card. N is from 1 to 999, and the last one given is used.
//
// The picture is an SVG, so its name must end in .svg. It replaces any file of that name.
// If --out is repeated, the last name is used.
pub data Options {
  mother: cli.AnyText,     // her genotype or looks, in quotes
  father: cli.AnyText,     // his genotype or looks, in quotes
  had: List<cli.AnyText>,  // their earlier puppies, with commas between
  top: List<TopText>,      // show just the N likeliest coats
  out: List<SvgFile>,      // where to save the picture (litter.svg if not given)
}

// The genotypes are AnyText so that one like "-/e" is rejected with its position, and not as an
// unknown option. That leaves mistyped options to `overlooked_mistake`.
// `had` is AnyText too, so that a name with a dash is rejected with its position.
// `top` and `out` are Lists so that every value that's given is checked, and not just the last.
pub Options is cli.Cli {
  mother as "MOTHER",
  father as "FATHER",
  had as "--had PUPPIES",
  top as "--top N",
  out as "-o --out FILE"
}

// std/cli doesn't list its options, so a new one needs a row here too. A test holds these to the
// help. Of two that are close to a typo, the first is suggested.
table Option | long: Str | short: Str? | takes_value: Bool {
  out        | "--out"   | "-o"        | true
  help       | "--help"  | "-h"        | false
  had        | "--had"   | none        | true
  top        | "--top"   | none        | true
}

// It's read as text, since std/cli would let a number have a sign.
pub type TopText = Text where parse_top(it) is not none

fn parse_top(typed: Str) -> Top? { Top.of(try typed.parse_digits(10)) }

pub type SvgFile = cli.File
  where has_svg_ending(it.path().bytes), "the picture is an SVG, so its name must end in .svg"

pub fn Options.had_texts(self) -> List<Text> { @had.map(it => "{it.text()}") }

pub fn Options.chosen_top(self) -> Top? { parse_top(try @top.last()) }

pub fn Options.picture_path(self) -> Path {
  if @out.last() is some(file) { file.path() } else { "litter.svg" }
}

// Fails with an error for `refuse`. A request for help is answered here, and ends the program.
pub fn read() -> Options {
  arguments = Env.args().map(it => "{it}")
  if overlooked_mistake(arguments) is some(message) {
    fail cli.invalid("coats", system.unquoted_line(message))
  }

  cli.read<Options>("coats") catch e {
    if not is_about_top_number(e, arguments) { fail e }
    fail cli.invalid("coats", "--top: N must be a whole number from 1 to 999")
  }
}

// Prints what's wrong with the command line, and returns the exit code.
pub fn refuse(error: cli.Error) -> u8 {
  code = cli.report(error)

  // A name such as "-" is refused before its ending is looked at.
  if error.reason is :no_path | :value_starts_with_dash {
    io.print_error("The picture is an SVG, so its name must end in .svg.")
  }

  code
}

// Says what's wrong with an argument that std/cli would take for a genotype or a file's name.
fn overlooked_mistake(arguments: [Text]) -> Text? {
  // It lets every real option through, and every argument that doesn't start with two dashes
  // or -o=.
  claim if result is not none {
    any argument in arguments { may_be_refused(argument) }
  }

  candidates = possible_options(arguments)
  for candidate in candidates {
    if mistyped_option(candidate) is some(message) { return message }
  }

  joined_file(candidates)
}

// The arguments that come before any --, and aren't an option's value.
fn possible_options(arguments: [Text]) -> List<Text> {
  claim every candidate in result { arguments.has(candidate) }

  var candidates = List<Text>(), at = 0
  while at < arguments.size and arguments[at] != "--" {
    candidates.push(arguments[at])
    at += if option_named(arguments[at])?.takes_value == true { 2 } else { 1 }
  }

  candidates
}

fn option_named(name: Str) -> Option? {
  Option.all.first_where(option => option.long == name or option.short == name)
}

// Says what's wrong with an argument that looks like an option, but can't be one.
fn mistyped_option(argument: Str) -> Text? {
  claim if result is not none { may_be_refused(argument) }

  name = try typos.option_name(argument)
  if option_named(name) is some(option) {
    return if argument == name or option.takes_value { none } else { "{name} doesn't take a value" }
  }

  close = Option.all.first_where(option => typos.is_close(name, option.long))
  "unknown option {name}{close.map(option => ". Did you mean {option.long}?") else ""}"
}

// std/cli would read -o=FILE as a name that starts with =. This answers it as std/cli answers
// -oFILE: in the same words, and not after a request for help.
fn joined_file(candidates: [Text]) -> Text? {
  first = try candidates.first_where(it => it.starts_with("-o=") or option_named(it) == :help)
  advice = cli.StopReason.ambiguous
  if first.starts_with("-o=") { "{advice.before}-o{advice.behind}" } else { none }
}

fn is_about_top_number(error: cli.Error, arguments: [Text]) -> Bool {
  if error.reason is :invalid | :missing_value | :value_starts_with_dash {
    return "{error.name}" == "--top"
  }

  // If N is forgotten, --top takes a parent in its place, and std/cli only says that one is
  // missing.
  error.reason is :too_few and any at in 1..arguments.size {
    arguments[at - 1] == "--top" and parse_top(arguments[at]) is none
  }
}

// It lists the options itself, so that a slip in `Option` can't change the claims too.
spec fn may_be_refused(argument: Str) -> Bool {
  (argument.starts_with("--") or argument.starts_with("-o="))
    and argument is not "--" | "--help" | "--out" | "--had" | "--top"
    and not argument.starts_with("--out=")
    and not argument.starts_with("--had=")
    and not argument.starts_with("--top=")
}
