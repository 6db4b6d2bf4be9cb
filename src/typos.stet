// Finds a mistyped option. A genotype may start with a dash, so std/cli would take it for one.
// It also finds -o=FILE, which std/cli would read as a file whose name starts with =.
import cli
import unicode

const options: List<Text> = ["--out", "--help", "--had", "--top"]

// Says what's wrong with the first argument that looks like an option, but isn't one, or else
// with a file that's joined to -o by =.
pub fn complaint(arguments: [Text]) -> Text? {
  // It lets every real option through, and every argument that doesn't start with two dashes
  // or -o=.
  claim if result is not none {
    any argument in arguments {
      (argument.starts_with("--") or argument.starts_with("-o="))
        and argument is not "--" | "--help" | "--out" | "--had" | "--top"
        and not argument.starts_with("--out=")
        and not argument.starts_with("--had=")
        and not argument.starts_with("--top=")
    }
  }

  var is_value = false, wants_help = false, has_joined_file = false
  for argument in arguments {
    if is_value {
      is_value = false
    } else if argument is "-o" | "--out" | "--had" | "--top" {
      is_value = true
    } else if argument == "--" {
      break
    } else if argument is "-h" | "--help" {
      wants_help = true
    } else if argument.starts_with("-o=") and not wants_help {
      has_joined_file = true
    } else if argument.starts_with("--help=") {
      return "--help doesn't take a value"
    } else if option_name(argument) is some(name) and not options.has(name) {
      close = options.first_where(option => is_close(letters(name), letters(option)))
      return "unknown option {name}{close.map(option => ". Did you mean {option}?") else ""}"
    }
  }

  // These are std/cli's words for -oFILE, which it also lets pass after a request for help.
  advice = cli.StopReason.ambiguous
  if has_joined_file { "{advice.before}-o{advice.behind}" } else { none }
}

// An option has two dashes, a letter, and then only letters and dashes up to its end or an =.
fn option_name(argument: Str) -> Str? {
  (name, _) = argument.cut('=')
  word = try name.strip_prefix("--")
  if word.is_empty() or word.starts_with("-") { return none }
  if word.chars.all(c => c == '-' or unicode.is_letter(c)) { name } else { none }
}

// Capitals and dashes don't count toward how close a name is.
fn letters(name: Str) -> List<Char> { name.lower_ascii().chars.filter(c => c != '-') }

// Whether either begins the other, or one letter was added, dropped, changed or swapped.
fn is_close(typed: [Char], option: [Char]) -> Bool {
  if typed.is_empty() or option.is_empty() { return true }
  if typed[0] == option[0] { return is_close(typed[1..], option[1..]) }

  is_swap = typed.first_items(2) == option.first_items(2).reversed()
  typed[1..] == option
    or typed == option[1..]
    or typed[1..] == option[1..]
    or (is_swap and typed[2..] == option[2..])
}
