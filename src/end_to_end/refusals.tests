// How a mistake in a parent or a puppy is refused.
import server/scenarios { CommandResult, read_file, run_command, write_file }
import ../main { all_files, black, two_blacks, with_tool }

test "each kind of refusal says what's wrong, and changes no file" with scenarios {
  with_tool(() => {
    (line, words) = each(
      ("{black} {black} --had '{"black, ".repeat(19)}black' --had black", "more than 20 puppies"),
      ("'looks chocolate' {black}", "unknown coat name \"chocolate\""),
      ("-- {black} --otu", "father's genotype, position 1"),
      ("--top {two_blacks}", "from 1 to 999"),
    )
    before = all_files()
    result = run_command(line)
    expect result.exit_code == 2 and result.stdout == "" and result.stderr.contains(words)
    expect all_files() == before
  })
}

// Genotypes.

test "a mistake is shown under the genotype that has it" with scenarios {
  with_tool(() => {
    stderr = """
      coats: father's genotype, position 7: unknown allele "x"
        E/e B/x D/d
              ^
      The alleles are Em E e, B b, D d, KB kbr ky, Ay aw at a, M m.
      Write one that you don't know as an either-or, as in B/B|b.

      """
    expect run_command("{black} 'E/e B/x D/d'") == CommandResult { exit_code: 2, stderr }
  })
}

test "both parents' mistakes are reported at once" with scenarios {
  with_tool(() => {
    stderr = """
      coats: mother's genotype, position 3: expected a slash and a second allele
        Em
          ^
      coats: father's genotype, position 3: the brown locus (B, b) is missing
        Ee
          ^

      """
    expect run_command("Em Ee") == CommandResult { exit_code: 2, stderr }
  })
}

test "a rejected genotype leaves the last picture alone" with scenarios {
  with_tool(() => {
    write_file("litter.svg", "earlier")
    expect run_command("{black} E/x").exit_code == 2
    expect read_file("litter.svg") == "earlier"
  })
}

// Looks.

test "an unknown name is shown with how names are made" with scenarios {
  with_tool(() => {
    result = run_command("{black} 'looks chocolate'")
    expect result.exit_code == 2 and result.stdout == ""
    expect result.stderr.starts_with("""
      coats: father's look, position 7: unknown coat name "chocolate"
        looks chocolate
              ^
      A name is one of these
      """)
    expect run_command("{black} looks").stderr.contains("A name is one of these")
  })
}

test "tests that can't fit the look are shown at the semicolon" with scenarios {
  with_tool(() => {
    stderr = """
      coats: mother's genotype, position 12: these tests can't fit a dog of that look
        looks black; b/b
                   ^

      """
    expect run_command("'looks black; b/b' 'looks black'") == CommandResult { exit_code: 2, stderr }
    expect read_file("litter.svg") is none
  })
}

test "a sable with an M is refused, and told to put merle in its look" with scenarios {
  with_tool(() => {
    stderr = """
      coats: mother's genotype, position 12: these tests can't fit a dog of that look
        looks sable; M/m
                   ^
      A dog with an M needs "merle" in its look, however faint the merle is.

      """
    expect run_command("'looks sable; M/m' 'looks blue merle'")
      == CommandResult { exit_code: 2, stderr }
  })
}

// Earlier puppies.

test "the first puppy that can't go with those before it is named" with scenarios {
  with_tool(() => {
    parents = "'ee BB DD kyky AyAy mm' 'Em|E/e BB DD kyky AyAy mm'"
    stderr = """
      coats: --had, position 25: these parents can't have had puppy 3, "sable", as well as those before it
        sable with a mask, red, sable
                                ^

      """
    expect run_command("{parents} --had 'sable with a mask, red, sable'")
      == CommandResult { exit_code: 2, stderr }
    expect run_command("{parents} --had sable --had 'red, liver, blue'").stderr
      .starts_with("coats: --had, position 6: these parents can't have had puppy 3, \"liver\"")
    expect run_command("{black} {black} --had liver").stderr
      .starts_with("coats: --had, position 1: these parents can't have had puppy 1, \"liver\"\n")
    expect read_file("litter.svg") is none
  })
}

test "a wrong --had is refused, and is reported beside a parent's mistake" with scenarios {
  with_tool(() => {
    had = each("''", "tan", "-black", "--otu", "{"black,".repeat(20)}black")
    result = run_command("{black} {black} --had {had}")
    expect result.exit_code == 2 and result.stdout == "" and read_file("litter.svg") is none
    expect result.stderr.starts_with("coats: --had, position ")
      and not result.stderr.contains(".svg")

    both = run_command("{black} looks --had {had}").stderr
    expect both.starts_with("coats: father's look") and both.ends_with(result.stderr)
  })
}
