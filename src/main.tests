// These tests run the real main on a simulated machine.
import file_details
import shlex
import system
import server/scenarios { CommandResult, main_host, read_file, run_command, write_file }

fn with_tool(scene: fn()) { scenarios.run(main, autostart: false, scene) }

fn saved_picture() -> Text { read_file("litter.svg") else panic("it wasn't saved") }

const black = "'EE BB DD KBKB aa mm'"

test "lists each outcome with its chance" with scenarios {
  with_tool(() => {
    result = run_command("'E/E B/b D/D ky/ky at/at M/m' 'E/E b/b D/D KB/ky at/at m/m'")
    expect result.exit_code == 0
    expect result.stdout == """
      1/8  12.5%  black
      1/8  12.5%  black with tan points
      1/8  12.5%  blue merle
      1/8  12.5%  blue merle with tan points
      1/8  12.5%  liver
      1/8  12.5%  liver merle
      1/8  12.5%  liver merle with tan points
      1/8  12.5%  liver with tan points

      """
  })
}

test "the columns line up, and the chance of a double merle is added up" with scenarios {
  with_tool(() => {
    expect run_command("'EE Bb DD kyky atat Mm' 'EE B/B|b DD kyky atat Mm'").stdout == """
      7/16  43.8%  blue merle with tan points
      7/32  21.9%  black with tan points
      7/32  21.9%  double blue merle with tan points  [Health warning: may be deaf or blind]
      1/16   6.3%  liver merle with tan points
      1/32   3.1%  double liver merle with tan points  [Health warning: may be deaf or blind]
      1/32   3.1%  liver with tan points

      Each puppy's chance of being a double merle is 1/4.
      The alternatives of each either-or are counted as equally likely.

      """
    expect run_command("'EE B/B|b DD KBKB aa mm' 'EE B/B|b DD KBKB aa mm'").stdout
      .starts_with("15/16  93.8%  black\n 1/16   6.3%  liver\n")
  })
}

test "warns of a double merle that red hides, even if the merle is only a guess" with scenarios {
  with_tool(() => {
    expect run_command("'ee BB DD KBKB aa Mm' 'ee BB DD KBKB aa M|m/m'").stdout == """
      1/2  50.0%  red (hidden merle)
      3/8  37.5%  red
      1/8  12.5%  red (hidden double merle)  [Health warning: may be deaf or blind]

      Each puppy's chance of being a double merle is 1/8.
      The alternatives of each either-or are counted as equally likely.

      """
  })
}

test "a mistake is shown under the genotype that has it" with scenarios {
  with_tool(() => {
    stderr = """
      coats: father's genotype, position 7: unknown allele "x"
        E/e B/x D/d
              ^
      The alleles are Em E e, B b, D d, KB kbr ky, Ay aw at a, M m.
      Write one that you don't know as an either-or, as in B/B|b.

      """
    expect run_command("{black} 'E/e B/x D/d'") == CommandResult { exit_code: 2, stderr }
  })
}

test "both parents' mistakes are reported at once" with scenarios {
  with_tool(() => {
    stderr = """
      coats: mother's genotype, position 3: expected a slash and a second allele
        Em
          ^
      coats: father's genotype, position 3: the brown locus (B, b) is missing
        Ee
          ^

      """
    expect run_command("Em Ee") == CommandResult { exit_code: 2, stderr }
  })
}

test "a genotype that starts with a dash is rejected with its position too" with scenarios {
  with_tool(() => {
    result = run_command("'-/- Bb Dd KBKB aa mm' '-/e Bb Dd KBKB aa mm'")
    expect result.exit_code == 2 and result.stdout == ""
    expect result.stderr.contains("mother's genotype, position 1: expected an allele")
    expect result.stderr.contains("father's genotype, position 1: expected an allele")
  })
}

test "it takes two parents" with scenarios {
  with_tool(() => {
    expect run_command(black).exit_code == 2
    expect run_command("{black} {black} {black}").exit_code == 2
    expect run_command("--help").stdout.contains("either-or")
  })
}

test "saves one picture, with the parents and a swatch for each outcome" with scenarios {
  with_tool(() => {
    expect run_command("{black} 'mm Ee Bb Dd KBKB aa'") == CommandResult {
      stdout: "1/1  100.0%  black\n",
      stderr: "Saved the picture as litter.svg\n",
    }

    picture = saved_picture()
    expect picture.contains("Mother: E/E B/B D/D KB/KB a/a m/m")
    expect picture.contains("Father: E/e B/b D/d KB/KB a/a m/m")
    expect picture.count("class='outcome'") == 1
  })
}

test "the picture has the notes, whichever allele of either parent is a guess" with scenarios {
  with_tool(() => {
    (guess, sure) = ("'EE BB DD KBKB aa {each("M|m/m", "m/M|m")}'", "'EE BB DD KBKB aa MM'")
    expect run_command(each("{guess} {sure}", "{sure} {guess}")).exit_code == 0
    picture = saved_picture()
    expect picture.contains("chance of being a double merle is 1/4.")
    expect picture.contains("counted as equally likely")
  })
}

test "--out names the picture" with scenarios {
  with_tool(() => {
    expect run_command("{black} {black} --out rex.svg").exit_code == 0
    expect read_file("rex.svg") is not none
    expect read_file("litter.svg") is none
  })
}

test "a picture that can't be saved is reported, after the list" with scenarios {
  with_tool(() => {
    before = all_files()
    expect run_command("{black} {black} -o nowhere/rex.svg") == CommandResult {
      exit_code: 1,
      stdout: "1/1  100.0%  black\n",
      stderr: "coats: the picture wasn't saved: \"nowhere/rex.svg\": no such file or folder\n",
    }

    expect all_files() == before
  })
}

test "a rejected genotype leaves the last picture alone" with scenarios {
  with_tool(() => {
    write_file("litter.svg", "earlier")
    expect run_command("{black} E/x").exit_code == 2
    expect read_file("litter.svg") == "earlier"
  })
}

const wrong_ending = "--out: the picture is an SVG, so its name must end in .svg"

test "a photo isn't replaced by a picture that's saved under its name" with scenarios {
  with_tool(() => {
    write_file("bella.png", "a photo\n")
    result = run_command("{black} {black} --out bella.png")
    expect read_file("bella.png") == "a photo\n"
    expect result == refusal(wrong_ending)
  })
}

// Every file on the machine, with what it holds.
fn all_files() -> Map<Text, List<u8>> { main_host().edit_disk(disk => copy disk.files) }

test "any name that doesn't end in .svg is refused, and no file is made" with scenarios {
  with_tool(() => {
    before = all_files()
    for name in ["svg", "rex", "rexsvg", "rex.svgz", "rex.svg.jpg", "'rex.svg '", "rex.svg/"] {
      for out in ["-o {name}", "--out {name}", "--out={name}", "-o {name} -o rex.svg"] {
        result = run_command("{out} {black} {black}")
        expect result == refusal(wrong_ending)
      }
    }

    expect all_files() == before
  })
}

test "a name that's empty or starts with a dash is told of the ending too" with scenarios {
  with_tool(() => {
    result = run_command("{black} {black} --out {each("''", "-", "-rex.png")}")
    expect result.exit_code == 2 and result.stdout == ""
    expect result.stderr.ends_with("The picture is an SVG, so its name must end in .svg.\n")
  })
}

test "the ending may have capitals, and the name is kept as it was typed" with scenarios {
  with_tool(() => {
    name = each("Rex.SVG", "rex.sVg", "rex.png.svg", ".svg")
    parents = "'EE BB DD kyky atat mm' 'EE Bb DD kyky atat Mm'"
    expect run_command("{parents} --out {name}") == CommandResult {
      stdout: "1/2  50.0%  black with tan points\n1/2  50.0%  blue merle with tan points\n",
      stderr: "Saved the picture as {name}\n",
    }

    expect read_file(name) is some(picture) and picture.starts_with("<svg")
  })
}

test "of two names, the last is used" with scenarios {
  with_tool(() => {
    expect run_command("{black} {black} -o first.svg -o last.svg").exit_code == 0
    expect read_file("first.svg") is none and read_file("last.svg") is not none
  })
}

test "the help gives the rules for the picture's name and for N" with scenarios {
  with_tool(() => {
    help = run_command("--help").stdout
    expect help.contains("its name must end in .svg") and help.contains("N is from 1 to 999")
  })
}

fn refusal(message: Str) -> CommandResult {
  CommandResult { exit_code: 2, stderr: "coats: {message} (see --help)\n" }
}

test "a mistyped option is named, with the one that's close" with scenarios {
  with_tool(() => {
    before = all_files()
    meant_out = refusal("unknown option --otu. Did you mean --out?")
    expect run_command("{black} {black} --otu x.svg") == meant_out
    expect run_command("--otu=x.svg {black} {black}") == meant_out
    expect run_command("--hlep") == refusal("unknown option --hlep. Did you mean --help?")
    expect all_files() == before
  })
}

// Every word that has up to `size` of these pieces.
fn words_of(pieces: [Str], size: Int) -> List<Text> {
  if size == 0 { return [""] }
  [""] + words_of(pieces, size - 1).flat_map(rest => pieces.map(piece => "{piece}{rest}"))
}

// Two dashes, a letter, and then only letters and dashes up to the end or an =. It's for words
// whose only letters are x and Ü.
fn has_option_shape(word: Str) -> Bool {
  shape = word.replace("Ü", "x")
  shape.starts_with("--x") and shape.trim_chars(ascii_set("x-")).first_bytes(1) is "" | "="
}

test "an argument with a dash is an unknown option or a genotype, by its shape" with scenarios {
  with_tool(() => {
    start = each("-", "--")
    for rest in words_of(["-", "x", "Ü", "=", "/", " ", "1"], 3) {
      word = "{start}{rest}"
      if word == "--" { continue }
      result = run_command("{shlex.quote(word)} {black}")
      expect result.exit_code == 2 and result.stdout == ""
      if has_option_shape(word) {
        expect result.stderr.starts_with("coats: unknown option ")
        expect result.stderr.contains(word.cut('=').0)
      } else {
        expect result.stderr.starts_with("coats: mother's genotype, position 1: ")
      }
    }
  })
}

// Each name that follows two dashes in the help.
fn options_in_help() -> Set<Text> {
  help = run_command("--help").stdout
  options = Set.of(help.words().filter_map(word => word.strip_prefix("--").map(it => "{it}")))
  expect ["out", "had", "top", "help"].all(option => options.has(option))
  options
}

// Each way to drop, double, change or swap a letter.
fn typos_of(word: Str) -> List<Text> {
  var typos = List<Text>()
  for at in 0..word.size {
    (before, letter, after) = (word[..at], word[at..at + 1], word[at + 1..])
    for typed in ["", letter.repeat(2), "z"] { typos.push("{before}{typed}{after}") }
    if after != "" { typos.push("{before}{after[..1]}{letter}{after[1..]}") }
  }

  typos
}

test "each typo of each option in the help is named, wherever it stands" with scenarios {
  with_tool(() => {
    before = all_files()
    for option in options_in_help() {
      for typo in typos_of(option) {
        for line in [
          "--{typo}",
          "--{typo} {black}",
          "{black} {black} --{typo} 3",
          "{black} --{typo}=x.svg {black}",
          "{black} {black} -o x.svg --{typo}",
          "--out=x.svg --{typo} -- {black} {black}",
          "--help --{typo}",
        ] {
          expect run_command(line) == refusal("unknown option --{typo}. Did you mean --{option}?")
        }
      }
    }

    expect all_files() == before
  })
}

test "a genotype with a dash, or any word after --, is rejected with its position" with scenarios {
  with_tool(() => {
    father = each("'-/e BB DD kyky atat mm'", "'--/e BB DD kyky atat mm'", "-- --otu", "-- --help")
    result = run_command("{black} {father}")
    expect result.exit_code == 2 and result.stdout == ""
    expect result.stderr.starts_with("coats: father's genotype, position 1: expected an allele")
  })
}

test "the file of --out is never taken for an unknown option" with scenarios {
  with_tool(() => {
    result = run_command("{black} {black} {each("-o --otu", "--out --otu", "--out=--otu")}")
    expect result.exit_code == 2 and result.stderr.starts_with("coats: --out")
    expect result.stderr.contains("its name must end in .svg")
  })
}

test "an option is only suggested if it's close" with scenarios {
  with_tool(() => {
    for typo in ["--OUT", "--o", "--o-tu", "--output", "--öut"] {
      expect run_command(typo) == refusal("unknown option {typo}. Did you mean --out?")
    }

    for typo in ["--version", "--mother", "--x", "--tuo"] {
      expect run_command(typo) == refusal("unknown option {typo}")
    }

    expect run_command("--help=me") == refusal("--help doesn't take a value")
  })
}

test "a brindle merle and a brindle have half each" with scenarios {
  with_tool(() => {
    result = run_command("'EE bb DD kbrkbr AyAy Mm' 'EE bb DD kbrkbr AyAy mm'")
    expect result.exit_code == 0
    expect result.stdout == "1/2  50.0%  liver brindle\n1/2  50.0%  liver brindle merle\n"
  })
}

const untested = "Untested alleles start out equally likely, whatever the breed."

test "parents may be given by their looks" with scenarios {
  with_tool(() => {
    result = run_command("'looks lilac with tan points' 'Looks  Lilac with tan points'")
    expect result.exit_code == 0
    expect result.stdout == """
      64/81  79.0%  lilac with tan points
        1/9  11.1%  creamy red with a lilac nose
       8/81   9.9%  lilac

      {untested}

      """
  })
}

test "a black dog may be dominant black or recessive black" with scenarios {
  with_tool(() => {
    expect run_command("'looks black; E/E B/B D/D' 'EE BB DD kyky atat mm'").stdout == """
       4/7  57.1%  black
      5/42  11.9%  black with brindle points
      5/42  11.9%  black with tan points
      1/21   4.8%  brindle
      1/21   4.8%  sable
      1/21   4.8%  wolf sable
      1/21   4.8%  wolf sable brindle

      {untested}

      """
    picture = saved_picture()
    expect picture.contains(">Mother: looks black; E/E B/B D/D<") and picture.contains(untested)
  })
}

test "tests that can't fit the look are shown at the semicolon" with scenarios {
  with_tool(() => {
    stderr = """
      coats: mother's genotype, position 12: these tests can't fit a dog of that look
        looks black; b/b
                   ^

      """
    expect run_command("'looks black; b/b' 'looks black'") == CommandResult { exit_code: 2, stderr }
    expect read_file("litter.svg") is none
  })
}

test "an unknown name is shown with how names are made" with scenarios {
  with_tool(() => {
    result = run_command("{black} 'looks chocolate'")
    expect result.exit_code == 2 and result.stdout == ""
    expect result.stderr.starts_with("""
      coats: father's look, position 7: unknown coat name "chocolate"
        looks chocolate
              ^
      A name is one of these
      """)
    expect run_command("{black} looks").stderr.contains("A name is one of these")
  })
}

test "a dog that looks red may hide merle, and so have double merles" with scenarios {
  with_tool(() => {
    expect run_command("'looks red; B/B D/D ky/ky at/at' 'EE BB DD kyky atat Mm'").stdout == """
      1/2  50.0%  blue merle with tan points
      1/4  25.0%  black with tan points
      1/4  25.0%  double blue merle with tan points  [Health warning: may be deaf or blind]

      Each puppy's chance of being a double merle is 1/4.
      The mother's chance of hiding merle is 3/4.
      {untested}

      """
  })
}

test "the notes come in their order" with scenarios {
  with_tool(() => {
    expect run_command("'looks pale red with a blue nose; Mm' 'looks red; m/M|m'").stdout
      .ends_with("""

        Each puppy's chance of being a double merle is 1/8.
        The mother's chance of hiding merle is 1/1.
        The father's chance of hiding merle is 1/2.
        The alternatives of each either-or are counted as equally likely.
        {untested}

        """)
  })
}

test "hidden merle is only noted for a parent that looks red, and may have it" with scenarios {
  with_tool(() => {
    mother = each("looks red; mm", "ee BB DD KBKB aa M|m/m", "looks blue merle")
    result = run_command("'{mother}' {black}")
    expect result.exit_code == 0 and not result.stdout.contains("hiding")
  })
}

test "puppies without merle make a red parent's less likely" with scenarios {
  with_tool(() => {
    parents = "'EE BB DD kyky atat mm' 'looks red; BB DD kyky atat'"
    had = "'black with tan points, black with tan points,black with tan points'"
    expect run_command("{parents} --had {had}").stdout == """
      9/10  90.0%  black with tan points
      1/10  10.0%  blue merle with tan points

      The father's chance of hiding merle is 1/5.
      {untested}

      """
  })
}

test "no puppies clear a red dog of merle, and red ones say nothing of it" with scenarios {
  with_tool(() => {
    blacks = run_command("'looks red' 'looks black' --had {"black,".repeat(19)}black").stdout
    expect blacks.contains("The mother's chance of hiding merle is 1/524289.")
    reds = run_command("'looks red' 'looks red' --had {"red,".repeat(19)}red").stdout
    expect reds.count("chance of hiding merle is 3/4.") == 2
  })
}

test "--had may be repeated, and works with plain genotypes" with scenarios {
  with_tool(() => {
    dog = "'EE B/B|b DD kyky atat mm'"
    had = "--had 'black with tan points' {each("--had ", "--had=")}'Black with Tan Points'"
    expect run_command("{dog} {dog} {had}").stdout == """
      73/76  96.1%  black with tan points
       3/76   3.9%  liver with tan points

      The alternatives of each either-or are counted as equally likely.

      """
    picture = saved_picture()
    expect picture.contains(">Earlier puppies: black with tan points, black with tan points<")
  })
}

test "the order of the puppies changes no chance" with scenarios {
  with_tool(() => {
    parents = "'looks red; B/b' 'looks black'"
    result = run_command("{parents} --had 'black, black, liver merle, red'")
    expect result.exit_code == 0
    expect run_command("--had 'red, black' {parents} --had 'liver merle, black'") == result
  })
}

test "twenty puppies give long fractions, and a chance that's all but certain" with scenarios {
  with_tool(() => {
    had = "'{"black, ".repeat(19)}black'"
    expect run_command("'looks black; EE KBKB' 'looks lilac; EE KBKB' --had {had}").stdout == """
      1099513724929/1099515822084  >99.9%  black
            1048577/1099515822084   <0.1%  blue
            1048577/1099515822084   <0.1%  liver
                  1/1099515822084   <0.1%  lilac

      {untested}

      """
  })
}

test "the first puppy that can't go with those before it is named" with scenarios {
  with_tool(() => {
    parents = "'ee BB DD kyky AyAy mm' 'Em|E/e BB DD kyky AyAy mm'"
    stderr = """
      coats: --had, position 25: these parents can't have had puppy 3, "sable", as well as those before it
        sable with a mask, red, sable
                                ^

      """
    expect run_command("{parents} --had 'sable with a mask, red, sable'")
      == CommandResult { exit_code: 2, stderr }
    expect run_command("{parents} --had sable --had 'red, liver, blue'").stderr
      .starts_with("coats: --had, position 6: these parents can't have had puppy 3, \"liver\"")
    expect run_command("{black} {black} --had liver").stderr
      .starts_with("coats: --had, position 1: these parents can't have had puppy 1, \"liver\"\n")
    expect read_file("litter.svg") is none
  })
}

test "a wrong --had is refused, and is reported beside a parent's mistake" with scenarios {
  with_tool(() => {
    had = each("''", "tan", "-black", "--otu", "{"black,".repeat(20)}black")
    result = run_command("{black} {black} --had {had}")
    expect result.exit_code == 2 and result.stdout == "" and read_file("litter.svg") is none
    expect result.stderr.starts_with("coats: --had, position ")
      and not result.stderr.contains(".svg")

    both = run_command("{black} looks --had {had}").stderr
    expect both.starts_with("coats: father's look") and both.ends_with(result.stderr)
  })
}

test "a long fraction is left off its card, even for two plain genotypes" with scenarios {
  with_tool(() => {
    mother = "'E|e|Em/Em b/B|b D|d/D kbr/kbr|ky|KB aw|a|at|Ay/a|at|Ay M|m/M|m'"
    father = "'e|E/E B/b|B D|d/D|d ky|kbr/kbr|KB|ky Ay|at|aw|a/at|Ay|a M|m/M|m'"
    had = each("", "--had black")
    rows =
      run_command("{mother} {father} {had}").stdout.cut_text("\n\n").0.lines().map(it => "{it}")
    fractions = rows.filter_map(row => row.words().first())
    longest = fractions.max_by(it => it.size) else panic("nothing is listed")
    picture = saved_picture()
    expect longest.size > 16 and not picture.contains(longest)
  })
}

const two_blacks = "'looks black' 'looks black'"

test "--top shows the likeliest coats and their ties, and sums up the rest" with scenarios {
  with_tool(() => {
    result = run_command("{two_blacks} {each("--top 2", "--top=3", "--top 002")}")
    expect result.exit_code == 0
    expect result.stdout == """
      820/1323  62.0%  black
      205/2646   7.7%  blue
      205/2646   7.7%  liver
      298/1323  22.5%  53 other coats

      {untested}

      """
    cards = saved_picture().split_text("class='outcome'")
    expect cards.size == 5 and cards[1].contains(">black<") and cards[3].contains(">liver<")
    expect cards[4].contains(">298/1323 (22.5%)<") and cards[4].contains(">53 other coats<")
  })
}

test "the rest come last, even if they're likelier than any coat" with scenarios {
  with_tool(() => {
    dog = "'E/e B/b D/d KB/KB a/a m/m'"
    expect run_command("{dog} {dog} --top 1").stdout
      == "27/64  42.2%  black\n37/64  57.8%  7 other coats\n"
  })
}

test "if --top would leave one coat or none, it changes nothing" with scenarios {
  with_tool(() => {
    (parents, top, stdout) = each(
      ("'E/E B/b D/D KB/KB at/at m/m' ".repeat(2), 1, "3/4  75.0%  black\n1/4  25.0%  liver\n"),
      (
        "'E/E B/B|b D/d KB/KB a/a m/m' 'E/E b/b d/d KB/KB a/a m/m'",
        999,
        """
          3/8  37.5%  black
          3/8  37.5%  blue
          1/8  12.5%  lilac
          1/8  12.5%  liver

          The alternatives of each either-or are counted as equally likely.

          """,
      ),
    )
    expect run_command("{parents} --top {top}").stdout == stdout
    expect run_command("{parents} --out all.svg").stdout == stdout
    expect read_file("litter.svg") == read_file("all.svg")
  })
}

test "the columns are aligned over the lines that --top prints" with scenarios {
  with_tool(() => {
    parents = "'looks black with tan points' 'looks blue merle with tan points'"
    expect run_command("{parents} --top 4").stdout == """
      2048/6561  31.2%  black with tan points
      2048/6561  31.2%  blue merle with tan points
         32/729   4.4%  red
         32/729   4.4%  red (hidden merle)
      1889/6561  28.8%  20 other coats

      {untested}

      """
  })
}

test "the last --top is used, and the rest's card leaves off a long fraction" with scenarios {
  with_tool(() => {
    line = "'looks red; B/b' 'looks black' --top 999 --had 'black, black, liver' --top 3"
    expect run_command(line).stdout == """
        4086389297/7787545600  52.5%  black
       4086389297/23362636800  17.5%  liver
       4086389297/70087910400   5.8%  blue merle
      16964849539/70087910400  24.2%  109 other coats

      The mother's chance of hiding merle is 1/5.
      {untested}

      """
    expect saved_picture().contains(">24.2%<")
  })
}

test "double merles among the rest keep their warning and their note" with scenarios {
  with_tool(() => {
    dog = "'EE Bb DD KBKB aa Mm'"
    expect run_command("{dog} {dog} --top 1").stdout == """
      3/8  37.5%  blue merle
      5/8  62.5%  5 other coats, including 2 double merles (25.0% of all puppies)  [Health warning: may be deaf or blind]

      Each puppy's chance of being a double merle is 1/4.

      """
    picture = saved_picture()
    expect picture.count("Health warning") == 1 and picture.contains("double merle is 1/4.")
  })
}

test "any --top but digits from 1 to 999 is refused with that range" with scenarios {
  with_tool(() => {
    out_of_range = refusal("--top: N must be a whole number from 1 to 999")
    write_file("litter.svg", "an earlier picture")
    before = all_files()
    for top in [
      "0", "000", "1000", "-1", "+3", "2.0", "1e2", "0x3", "1_0", "' 3'", "''", "two", "٣", "--otu",
      "--help", "18446744073709551619",
    ] {
      for tops in ["--top {top}", "--top={top}", "--top {top} --top 3", "--top 3 --top {top}"] {
        expect run_command("{two_blacks} {tops}") == out_of_range
      }
    }

    for line in ["{two_blacks} --top", "--top {two_blacks}", "{two_blacks} --top --out rex.svg"] {
      expect run_command(line) == out_of_range
    }

    expect run_command("--top 3 {black}").stderr.contains("too few arguments")
    expect all_files() == before
  })
}

const missed_merle =
  "Merle is easily missed on a sable. These chances hold only if none was missed."

test "a sable parent brings a caution to the list and the picture" with scenarios {
  with_tool(() => {
    result = run_command("'looks sable' 'looks blue merle' --top 2")
    expect result.exit_code == 0
    expect result.stdout == """
      2552/11907  21.4%  black
      2552/11907  21.4%  blue merle
      6803/11907  57.1%  110 other coats

      {missed_merle}
      {untested}

      """
    expect saved_picture().count(">{missed_merle}<") == 1
  })
}

test "sable puppies bring the caution, though the only merles are among the rest" with scenarios {
  with_tool(() => {
    had = "'sable, sable, sable, sable, sable, sable'"
    expect run_command("'looks red' 'E/E|e BB DD kyky AyAy mm' --had {had} --top 1").stdout == """
      129/136  94.9%  sable
        7/136   5.1%  7 other coats

      The mother's chance of hiding merle is 1/33.
      {missed_merle}
      The alternatives of each either-or are counted as equally likely.
      {untested}

      """
  })
}

test "sables bring no caution if both parents are tested clear of merle" with scenarios {
  with_tool(() => {
    parents = "'looks liver sable; E/E D/D m/m' 'EE bb DD kyky atat mm'"
    expect run_command("{parents} --had 'liver sable'").stdout == """
      5/8  62.5%  liver sable
      1/4  25.0%  liver with tan points
      1/8  12.5%  liver wolf sable

      {untested}

      """
  })
}

test "a sable with an M is refused, and told to put merle in its look" with scenarios {
  with_tool(() => {
    stderr = """
      coats: mother's genotype, position 12: these tests can't fit a dog of that look
        looks sable; M/m
                   ^
      A dog with an M needs "merle" in its look, however faint the merle is.

      """
    expect run_command("'looks sable; M/m' 'looks blue merle'")
      == CommandResult { exit_code: 2, stderr }
  })
}

fn make_link(at: Str, target: Str) {
  main_host().edit_disk(disk => {
    with Fs, Disk, FileInfo, FileControl = edit disk {
      file_details.make_symlink(system.any_path(target), system.any_path(at))
    }
  })
}

test "a link doesn't let the picture replace my notes" with scenarios {
  with_tool(() => {
    write_file("notes.txt", "my notes\n")
    make_link("l.svg", "notes.txt")
    result = run_command("{black} {black} -o l.svg")
    expect read_file("notes.txt") == "my notes\n"
    expect result == CommandResult {
      exit_code: 1,
      stdout: "1/1  100.0%  black\n",
      stderr: "coats: the picture wasn't saved: l.svg is a link to notes.txt, which doesn't end in .svg\n",
    }
  })
}

test "through any links, the picture is saved just if they end at an .svg name" with scenarios {
  with_tool(() => {
    (first, option) = each(("litter.svg", ""), ("l.svg", "-o l.svg"))
    between: List<Text> = each([], ["b.svg"], ["b.txt"], ["b.txt", "c.svg"])
    (end, is_svg) = each(
      ("notes.txt", false),
      ("svg", false),
      ("rex.svg.bak", false),
      ("old.svg/notes", false),
      ("rex.svg", true),
      ("pics/Rex.SVG", true),
    )
    for name in ["old.svg/other", "pics/other"] { write_file(name, "another file\n") }
    if each(true, false) { write_file(end, "earlier\n") }

    names = ["{first}"] + between + ["{end}"]
    for at in 1..names.size { make_link(names[at - 1], names[at]) }
    var expected = all_files()
    result = run_command("{black} {black} {option}")
    expect result.stdout == "1/1  100.0%  black\n"
    if is_svg {
      expect result.exit_code == 0 and result.stderr == "Saved the picture as {first}\n"
      expect read_file(end) is some(picture) and picture.starts_with("<svg")
      expected[end] = main_host().read_file_bytes(end) else panic("it wasn't saved")
    } else {
      expect result.exit_code == 1
      expect result.stderr.ends_with("{first} is a link to {end}, which doesn't end in .svg\n")
    }

    expect all_files() == expected
  })
}

test "a link that can't be followed saves nothing" with scenarios {
  with_tool(() => {
    make_link("l.svg", each("l.svg", "nowhere/notes.txt"))
    before = all_files()
    result = run_command("{black} {black} -o l.svg")
    expect result.exit_code == 1 and result.stdout == "1/1  100.0%  black\n"
    expect result.stderr.ends_with("l.svg is a link that can't be followed to an .svg file\n")
    expect all_files() == before
  })
}

test "the rest's line and card give the double merles' own chance" with scenarios {
  with_tool(() => {
    expect run_command("'looks blue merle' 'looks blue merle' --top 1").stdout == """
      410/1323  31.0%  blue merle
      913/1323  69.0%  167 other coats, including 56 double merles (25.0% of all puppies)  [Health warning: may be deaf or blind]

      Each puppy's chance of being a double merle is 1/4.
      {untested}

      """
    picture = saved_picture()
    expect picture.contains(">56 double merles (25.0% of<") and picture.contains(">all puppies)<")
  })
}

test "a double merle with a line of its own isn't in the rest's percentage" with scenarios {
  with_tool(() => {
    dog = "'EE Bb DD kyky atat Mm'"
    expect run_command("{dog} {dog} --top 2").stdout == """
       3/8  37.5%  blue merle with tan points
      3/16  18.8%  black with tan points
      3/16  18.8%  double blue merle with tan points  [Health warning: may be deaf or blind]
       1/4  25.0%  3 other coats, including 1 double merle (6.3% of all puppies)  [Health warning: may be deaf or blind]

      Each puppy's chance of being a double merle is 1/4.

      """
  })
}

test "-o=rex.svg is refused, with the advice to put a space" with scenarios {
  with_tool(() => {
    write_file("rex.svg", "an earlier picture\n")
    before = all_files()
    result = run_command("'looks blue merle' 'looks blue merle' -o=rex.svg")
    expect result.exit_code == 2 and result.stdout == ""
    expect result.stderr.contains("Put a space before the option's value")
    expect all_files() == before
  })
}

test "the picture is only saved under a name that follows a space or --out=" with scenarios {
  with_tool(() => {
    option = each("-o", "--o", "-out", "--out", "-ho")
    joint = each("", " ", "=", " =", "==", ":")
    name = match option + joint {
      "-o " | "--out " | "--out=" => "rex.svg"
      "-o =" | "--out =" | "--out==" => "=rex.svg"
      else => ""
    }

    before = all_files()
    result = run_command("{black} {black} {option}{joint}rex.svg")
    expect all_files().keys().filter(it => not before.has(it)).join(" ") == name
    expect result.exit_code == if name == "" { 2 } else { 0 }
  })
}

test "a value that's joined to -o by = gets the same answer as one without" with scenarios {
  with_tool(() => {
    value = each("rex.svg", "pics/rex.svg", "rex.png")
    for other in ["", "{black} {black}", "--help", "-h", "--otu", "--top 0", "-o a.svg"] {
      expect run_command("-o={value} {other}") == run_command("-o{value} {other}")
      expect run_command("{other} -o={value}") == run_command("{other} -o{value}")
    }
  })
}

test "-o= isn't taken for an option after --, or as another option's value" with scenarios {
  with_tool(() => {
    expect run_command("-- {black} -o=rex.svg").stderr.starts_with("coats: father's genotype")
    expect run_command("{black} {black} --had -o=rex.svg").stderr.starts_with("coats: --had")
    expect run_command("{black} {black} --out=-o=rex.svg").exit_code == 0
  })
}

fn needs_two_dashes(option: Str) -> CommandResult {
  refusal("--{option} needs two dashes (or write each letter as a separate option)")
}

test "-top 3 is told that it needs two dashes" with scenarios {
  with_tool(() => {
    expect run_command("{two_blacks} {each("-top 3", "-top=3")}") == needs_two_dashes("top")
  })
}

test "each option in the help is told of a missing dash, wherever it stands" with scenarios {
  with_tool(() => {
    before = all_files()
    for option in options_in_help() {
      for value in if option == "help" { [""] } else { ["", " 3", "=3", " 0", "=x.svg"] } {
        typed = "-{option}{value}"
        for line in [typed, "{typed} {black} {black}", "{black} --top 3 {black} {typed}"] {
          expect run_command(line) == needs_two_dashes(option)
        }
      }
    }

    expect all_files() == before
  })
}

test "whatever else is wrong, a good N is never blamed" with scenarios {
  with_tool(() => {
    top = each("--top 3", "--top=3", "-top 3", "-top=3")
    for others in words_of(
      ["{black} ", "-had black ", "--out=x ", "-o=x.svg ", "--otu ", "3 "],
      2,
    ) {
      for line in ["{others}{top}", "{top} {others}"] {
        expect not run_command(line).stderr.contains("N must be")
      }
    }
  })
}

test "an either-or in a red parent's tests gives its chance of hiding merle" with scenarios {
  with_tool(() => {
    result = run_command("'looks red; B/B D/D' 'looks red; BB DD m/M|m'")
    expect result.exit_code == 0
    expect result.stdout == """
      1/2  50.0%  red (hidden merle)
      3/8  37.5%  red
      1/8  12.5%  red (hidden double merle)  [Health warning: may be deaf or blind]

      Each puppy's chance of being a double merle is 1/8.
      The mother's chance of hiding merle is 3/4.
      The father's chance of hiding merle is 1/2.
      The alternatives of each either-or are counted as equally likely.
      {untested}

      """
  })
}

test "loci may be in any order with commas, and an either-or may have three" with scenarios {
  with_tool(() => {
    result = run_command("'m/m, a/Ay|aw|at, ky/ky, D/D, B/B, E/E' 'EE BB DD kyky aa mm'")
    expect result.exit_code == 0
    expect result.stdout == """
      1/2  50.0%  black
      1/6  16.7%  black with tan points
      1/6  16.7%  sable
      1/6  16.7%  wolf sable

      The alternatives of each either-or are counted as equally likely.

      """
  })
}

test "--top may come first, with leading zeros" with scenarios {
  with_tool(() => {
    result = run_command("--top=001 'Ee Bb DD KBKB aa mm' 'Ee Bb DD KBKB aa mm'")
    expect result.exit_code == 0
    expect result.stdout == "9/16  56.3%  black\n7/16  43.8%  3 other coats\n"
  })
}

test "each kind of refusal says what's wrong, and changes no file" with scenarios {
  with_tool(() => {
    (line, words) = each(
      ("{black} {black} --had '{"black, ".repeat(19)}black' --had black", "more than 20 puppies"),
      ("'looks chocolate' {black}", "unknown coat name \"chocolate\""),
      ("-- {black} --otu", "father's genotype, position 1"),
      ("--top {two_blacks}", "from 1 to 999"),
    )
    before = all_files()
    result = run_command(line)
    expect result.exit_code == 2 and result.stdout == "" and result.stderr.contains(words)
    expect all_files() == before
  })
}
