// The help, and how a wrong command line is refused.
import shlex
import server/scenarios { CommandResult, read_file, run_command, write_file }
import ../main { all_files, black, refusal, two_blacks, with_tool }

const wrong_ending = "--out: the picture is an SVG, so its name must end in .svg"

fn needs_two_dashes(option: Str) -> CommandResult {
  refusal("--{option} needs two dashes (or write each letter as a separate option)")
}

// Each name that follows two dashes in the help.
fn options_in_help() -> Set<Text> {
  help = run_command("--help").stdout
  options = Set.of(help.words().filter_map(word => word.strip_prefix("--").map(it => "{it}")))
  expect ["out", "had", "top", "help"].all(option => options.has(option))
  options
}

// Every word that has up to `size` of these pieces.
fn words_of(pieces: [Str], size: Int) -> List<Text> {
  if size == 0 { return [""] }
  [""] + words_of(pieces, size - 1).flat_map(rest => pieces.map(piece => "{piece}{rest}"))
}

// Two dashes, a letter, and then only letters and dashes up to the end or an =. It's for words
// whose only letters are x and Ü.
fn has_option_shape(word: Str) -> Bool {
  shape = word.replace("Ü", "x")
  shape.starts_with("--x") and shape.trim_chars(ascii_set("x-")).first_bytes(1) is "" | "="
}

// Each way to drop, double, change or swap a letter.
fn typos_of(word: Str) -> List<Text> {
  var typos = List<Text>()
  for at in 0..word.size {
    (before, letter, after) = (word[..at], word[at..at + 1], word[at + 1..])
    for typed in ["", letter.repeat(2), "z"] { typos.push("{before}{typed}{after}") }
    if after != "" { typos.push("{before}{after[..1]}{letter}{after[1..]}") }
  }

  typos
}

test "it takes two parents" with scenarios {
  with_tool(() => {
    expect run_command(black).exit_code == 2
    expect run_command("{black} {black} {black}").exit_code == 2
    expect run_command("--help").stdout.contains("either-or")
  })
}

test "the help gives the rules for the picture's name and for N" with scenarios {
  with_tool(() => {
    help = run_command("--help").stdout
    expect help.contains("its name must end in .svg") and help.contains("N is from 1 to 999")
  })
}

// Mistyped options.

test "a mistyped option is named, with the one that's close" with scenarios {
  with_tool(() => {
    before = all_files()
    meant_out = refusal("unknown option --otu. Did you mean --out?")
    expect run_command("{black} {black} --otu x.svg") == meant_out
    expect run_command("--otu=x.svg {black} {black}") == meant_out
    expect run_command("--hlep") == refusal("unknown option --hlep. Did you mean --help?")
    expect all_files() == before
  })
}

test "each typo of each option in the help is named, wherever it stands" with scenarios {
  with_tool(() => {
    before = all_files()
    for option in options_in_help() {
      for typo in typos_of(option) {
        for line in [
          "--{typo}",
          "--{typo} {black}",
          "{black} {black} --{typo} 3",
          "{black} --{typo}=x.svg {black}",
          "{black} {black} -o x.svg --{typo}",
          "--out=x.svg --{typo} -- {black} {black}",
          "--help --{typo}",
        ] {
          expect run_command(line) == refusal("unknown option --{typo}. Did you mean --{option}?")
        }
      }
    }

    expect all_files() == before
  })
}

test "an option is only suggested if it's close" with scenarios {
  with_tool(() => {
    for typo in ["--OUT", "--o", "--o-tu", "--output", "--öut"] {
      expect run_command(typo) == refusal("unknown option {typo}. Did you mean --out?")
    }

    for typo in ["--version", "--mother", "--x", "--tuo"] {
      expect run_command(typo) == refusal("unknown option {typo}")
    }

    expect run_command("--help=me") == refusal("--help doesn't take a value")
  })
}

test "the file of --out is never taken for an unknown option" with scenarios {
  with_tool(() => {
    result = run_command("{black} {black} {each("-o --otu", "--out --otu", "--out=--otu")}")
    expect result.exit_code == 2 and result.stderr.starts_with("coats: --out")
    expect result.stderr.contains("its name must end in .svg")
  })
}

// An option with one dash.

test "-top 3 is told that it needs two dashes" with scenarios {
  with_tool(() => {
    expect run_command("{two_blacks} {each("-top 3", "-top=3")}") == needs_two_dashes("top")
  })
}

test "each option in the help is told of a missing dash, wherever it stands" with scenarios {
  with_tool(() => {
    before = all_files()
    for option in options_in_help() {
      for value in if option == "help" { [""] } else { ["", " 3", "=3", " 0", "=x.svg"] } {
        typed = "-{option}{value}"
        for line in [typed, "{typed} {black} {black}", "{black} --top 3 {black} {typed}"] {
          expect run_command(line) == needs_two_dashes(option)
        }
      }
    }

    expect all_files() == before
  })
}

// Genotypes that start with a dash.

test "an argument with a dash is an unknown option or a genotype, by its shape" with scenarios {
  with_tool(() => {
    start = each("-", "--")
    for rest in words_of(["-", "x", "Ü", "=", "/", " ", "1"], 3) {
      word = "{start}{rest}"
      if word == "--" { continue }
      result = run_command("{shlex.quote(word)} {black}")
      expect result.exit_code == 2 and result.stdout == ""
      if has_option_shape(word) {
        expect result.stderr.starts_with("coats: unknown option ")
        expect result.stderr.contains(word.cut('=').0)
      } else {
        expect result.stderr.starts_with("coats: mother's genotype, position 1: ")
      }
    }
  })
}

test "a genotype that starts with a dash is rejected with its position too" with scenarios {
  with_tool(() => {
    result = run_command("'-/- Bb Dd KBKB aa mm' '-/e Bb Dd KBKB aa mm'")
    expect result.exit_code == 2 and result.stdout == ""
    expect result.stderr.contains("mother's genotype, position 1: expected an allele")
    expect result.stderr.contains("father's genotype, position 1: expected an allele")
  })
}

test "a genotype with a dash, or any word after --, is rejected with its position" with scenarios {
  with_tool(() => {
    father = each("'-/e BB DD kyky atat mm'", "'--/e BB DD kyky atat mm'", "-- --otu", "-- --help")
    result = run_command("{black} {father}")
    expect result.exit_code == 2 and result.stdout == ""
    expect result.stderr.starts_with("coats: father's genotype, position 1: expected an allele")
  })
}

// The ending of the picture's name.

test "a photo isn't replaced by a picture that's saved under its name" with scenarios {
  with_tool(() => {
    write_file("bella.png", "a photo\n")
    result = run_command("{black} {black} --out bella.png")
    expect read_file("bella.png") == "a photo\n"
    expect result == refusal(wrong_ending)
  })
}

test "any name that doesn't end in .svg is refused, and no file is made" with scenarios {
  with_tool(() => {
    before = all_files()
    for name in ["svg", "rex", "rexsvg", "rex.svgz", "rex.svg.jpg", "'rex.svg '", "rex.svg/"] {
      for out in ["-o {name}", "--out {name}", "--out={name}", "-o {name} -o rex.svg"] {
        result = run_command("{out} {black} {black}")
        expect result == refusal(wrong_ending)
      }
    }

    expect all_files() == before
  })
}

test "a name that's empty or starts with a dash is told of the ending too" with scenarios {
  with_tool(() => {
    result = run_command("{black} {black} --out {each("''", "-", "-rex.png")}")
    expect result.exit_code == 2 and result.stdout == ""
    expect result.stderr.ends_with("The picture is an SVG, so its name must end in .svg.\n")
  })
}

// A name that's joined to -o.

test "-o=rex.svg is refused, with the advice to put a space" with scenarios {
  with_tool(() => {
    write_file("rex.svg", "an earlier picture\n")
    before = all_files()
    result = run_command("'looks blue merle' 'looks blue merle' -o=rex.svg")
    expect result.exit_code == 2 and result.stdout == ""
    expect result.stderr.contains("Put a space before the option's value")
    expect all_files() == before
  })
}

test "the picture is only saved under a name that follows a space or --out=" with scenarios {
  with_tool(() => {
    option = each("-o", "--o", "-out", "--out", "-ho")
    joint = each("", " ", "=", " =", "==", ":")
    name = match option + joint {
      "-o " | "--out " | "--out=" => "rex.svg"
      "-o =" | "--out =" | "--out==" => "=rex.svg"
      else => ""
    }

    before = all_files()
    result = run_command("{black} {black} {option}{joint}rex.svg")
    expect all_files().keys().filter(it => not before.has(it)).join(" ") == name
    expect result.exit_code == if name == "" { 2 } else { 0 }
  })
}

test "a value that's joined to -o by = gets the same answer as one without" with scenarios {
  with_tool(() => {
    value = each("rex.svg", "pics/rex.svg", "rex.png")
    for other in ["", "{black} {black}", "--help", "-h", "--otu", "--top 0", "-o a.svg"] {
      expect run_command("-o={value} {other}") == run_command("-o{value} {other}")
      expect run_command("{other} -o={value}") == run_command("{other} -o{value}")
    }
  })
}

test "-o= isn't taken for an option after --, or as another option's value" with scenarios {
  with_tool(() => {
    expect run_command("-- {black} -o=rex.svg").stderr.starts_with("coats: father's genotype")
    expect run_command("{black} {black} --had -o=rex.svg").stderr.starts_with("coats: --had")
    expect run_command("{black} {black} --out=-o=rex.svg").exit_code == 0
  })
}

// The N of --top.

test "any --top but digits from 1 to 999 is refused with that range" with scenarios {
  with_tool(() => {
    out_of_range = refusal("--top: N must be a whole number from 1 to 999")
    write_file("litter.svg", "an earlier picture")
    before = all_files()
    for top in [
      "0", "000", "1000", "-1", "+3", "2.0", "1e2", "0x3", "1_0", "' 3'", "''", "two", "٣", "--otu",
      "--help", "18446744073709551619",
    ] {
      for tops in ["--top {top}", "--top={top}", "--top {top} --top 3", "--top 3 --top {top}"] {
        expect run_command("{two_blacks} {tops}") == out_of_range
      }
    }

    for line in ["{two_blacks} --top", "--top {two_blacks}", "{two_blacks} --top --out rex.svg"] {
      expect run_command(line) == out_of_range
    }

    expect run_command("--top 3 {black}").stderr.contains("too few arguments")
    expect all_files() == before
  })
}

test "whatever else is wrong, a good N is never blamed" with scenarios {
  with_tool(() => {
    top = each("--top 3", "--top=3", "-top 3", "-top=3")
    for others in words_of(
      ["{black} ", "-had black ", "--out=x ", "-o=x.svg ", "--otu ", "3 "],
      2,
    ) {
      for line in ["{others}{top}", "{top} {others}"] {
        expect not run_command(line).stderr.contains("N must be")
      }
    }
  })
}
