// What looks like an option's name, and which names are close enough to suggest.
import unicode

// An option has two dashes, a letter, and then only letters and dashes up to its end or an =.
pub fn option_name(argument: Str) -> Str? {
  (name, _) = argument.cut('=')
  word = try name.strip_prefix("--")
  if word.is_empty() or word.starts_with("-") { return none }
  if word.chars.all(c => c == '-' or unicode.is_letter(c)) { name } else { none }
}

// Capitals and dashes don't count toward how close a name is.
pub fn is_close(typed: Str, option: Str) -> Bool { are_close(letters(typed), letters(option)) }

fn letters(name: Str) -> List<Char> { name.lower_ascii().chars.filter(c => c != '-') }

// Whether either begins the other, or one letter was added, dropped, changed or swapped.
fn are_close(typed: [Char], option: [Char]) -> Bool {
  if typed.is_empty() or option.is_empty() { return true }
  if typed[0] == option[0] { return are_close(typed[1..], option[1..]) }

  is_swap = typed.first_items(2) == option.first_items(2).reversed()
  typed[1..] == option
    or typed == option[1..]
    or typed[1..] == option[1..]
    or (is_swap and typed[2..] == option[2..])
}
