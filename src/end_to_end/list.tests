// The list and the picture for two genotypes.
import server/scenarios { CommandResult, run_command }
import ../main { black, saved_picture, with_tool }

test "lists each outcome with its chance" with scenarios {
  with_tool(() => {
    result = run_command("'E/E B/b D/D ky/ky at/at M/m' 'E/E b/b D/D KB/ky at/at m/m'")
    expect result.exit_code == 0
    expect result.stdout == """
      1/8  12.5%  black
      1/8  12.5%  black with tan points
      1/8  12.5%  blue merle
      1/8  12.5%  blue merle with tan points
      1/8  12.5%  liver
      1/8  12.5%  liver merle
      1/8  12.5%  liver merle with tan points
      1/8  12.5%  liver with tan points

      """
  })
}

test "the columns line up, and the chance of a double merle is added up" with scenarios {
  with_tool(() => {
    expect run_command("'EE Bb DD kyky atat Mm' 'EE B/B|b DD kyky atat Mm'").stdout == """
      7/16  43.8%  blue merle with tan points
      7/32  21.9%  black with tan points
      7/32  21.9%  double blue merle with tan points  [Health warning: may be deaf or blind]
      1/16   6.3%  liver merle with tan points
      1/32   3.1%  double liver merle with tan points  [Health warning: may be deaf or blind]
      1/32   3.1%  liver with tan points

      Each puppy's chance of being a double merle is 1/4.
      The alternatives of each either-or are counted as equally likely.

      """
    expect run_command("'EE B/B|b DD KBKB aa mm' 'EE B/B|b DD KBKB aa mm'").stdout
      .starts_with("15/16  93.8%  black\n 1/16   6.3%  liver\n")
  })
}

test "warns of a double merle that red hides, even if the merle is only a guess" with scenarios {
  with_tool(() => {
    expect run_command("'ee BB DD KBKB aa Mm' 'ee BB DD KBKB aa M|m/m'").stdout == """
      1/2  50.0%  red (hidden merle)
      3/8  37.5%  red
      1/8  12.5%  red (hidden double merle)  [Health warning: may be deaf or blind]

      Each puppy's chance of being a double merle is 1/8.
      The alternatives of each either-or are counted as equally likely.

      """
  })
}

test "a brindle merle and a brindle have half each" with scenarios {
  with_tool(() => {
    result = run_command("'EE bb DD kbrkbr AyAy Mm' 'EE bb DD kbrkbr AyAy mm'")
    expect result.exit_code == 0
    expect result.stdout == "1/2  50.0%  liver brindle\n1/2  50.0%  liver brindle merle\n"
  })
}

test "loci may be in any order with commas, and an either-or may have three" with scenarios {
  with_tool(() => {
    result = run_command("'m/m, a/Ay|aw|at, ky/ky, D/D, B/B, E/E' 'EE BB DD kyky aa mm'")
    expect result.exit_code == 0
    expect result.stdout == """
      1/2  50.0%  black
      1/6  16.7%  black with tan points
      1/6  16.7%  sable
      1/6  16.7%  wolf sable

      The alternatives of each either-or are counted as equally likely.

      """
  })
}

test "saves one picture, with the parents and a swatch for each outcome" with scenarios {
  with_tool(() => {
    expect run_command("{black} 'mm Ee Bb Dd KBKB aa'") == CommandResult {
      stdout: "1/1  100.0%  black\n",
      stderr: "Saved the picture as litter.svg\n",
    }

    picture = saved_picture()
    expect picture.contains("Mother: E/E B/B D/D KB/KB a/a m/m")
    expect picture.contains("Father: E/e B/b D/d KB/KB a/a m/m")
    expect picture.count("class='outcome'") == 1
  })
}

test "a long fraction is left off its card, even for two plain genotypes" with scenarios {
  with_tool(() => {
    mother = "'E|e|Em/Em b/B|b D|d/D kbr/kbr|ky|KB aw|a|at|Ay/a|at|Ay M|m/M|m'"
    father = "'e|E/E B/b|B D|d/D|d ky|kbr/kbr|KB|ky Ay|at|aw|a/at|Ay|a M|m/M|m'"
    had = each("", "--had black")
    rows =
      run_command("{mother} {father} {had}").stdout.cut_text("\n\n").0.lines().map(it => "{it}")
    fractions = rows.filter_map(row => row.words().first())
    longest = fractions.max_by(it => it.size) else panic("nothing is listed")
    picture = saved_picture()
    expect longest.size > 16 and not picture.contains(longest)
  })
}
