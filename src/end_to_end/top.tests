// What --top shows. A wrong N is in options.tests.
import server/scenarios { read_file, run_command }
import ../main { saved_picture, two_blacks, untested, with_tool }

test "--top shows the likeliest coats and their ties, and sums up the rest" with scenarios {
  with_tool(() => {
    result = run_command("{two_blacks} {each("--top 2", "--top=3", "--top 002")}")
    expect result.exit_code == 0
    expect result.stdout == """
      820/1323  62.0%  black
      205/2646   7.7%  blue
      205/2646   7.7%  liver
      298/1323  22.5%  53 other coats

      {untested}

      """
    cards = saved_picture().split_text("class='outcome'")
    expect cards.size == 5 and cards[1].contains(">black<") and cards[3].contains(">liver<")
    expect cards[4].contains(">298/1323 (22.5%)<") and cards[4].contains(">53 other coats<")
  })
}

test "the rest come last, even if they're likelier than any coat" with scenarios {
  with_tool(() => {
    dog = "'E/e B/b D/d KB/KB a/a m/m'"
    expect run_command("{dog} {dog} --top 1").stdout
      == "27/64  42.2%  black\n37/64  57.8%  7 other coats\n"
  })
}

test "if --top would leave one coat or none, it changes nothing" with scenarios {
  with_tool(() => {
    (parents, top, stdout) = each(
      ("'E/E B/b D/D KB/KB at/at m/m' ".repeat(2), 1, "3/4  75.0%  black\n1/4  25.0%  liver\n"),
      (
        "'E/E B/B|b D/d KB/KB a/a m/m' 'E/E b/b d/d KB/KB a/a m/m'",
        999,
        """
          3/8  37.5%  black
          3/8  37.5%  blue
          1/8  12.5%  lilac
          1/8  12.5%  liver

          The alternatives of each either-or are counted as equally likely.

          """,
      ),
    )
    expect run_command("{parents} --top {top}").stdout == stdout
    expect run_command("{parents} --out all.svg").stdout == stdout
    expect read_file("litter.svg") == read_file("all.svg")
  })
}

test "the columns are aligned over the lines that --top prints" with scenarios {
  with_tool(() => {
    parents = "'looks black with tan points' 'looks blue merle with tan points'"
    expect run_command("{parents} --top 4").stdout == """
      2048/6561  31.2%  black with tan points
      2048/6561  31.2%  blue merle with tan points
         32/729   4.4%  red
         32/729   4.4%  red (hidden merle)
      1889/6561  28.8%  20 other coats

      {untested}

      """
  })
}

test "--top may come first, with leading zeros" with scenarios {
  with_tool(() => {
    result = run_command("--top=001 'Ee Bb DD KBKB aa mm' 'Ee Bb DD KBKB aa mm'")
    expect result.exit_code == 0
    expect result.stdout == "9/16  56.3%  black\n7/16  43.8%  3 other coats\n"
  })
}

test "the last --top is used, and the rest's card leaves off a long fraction" with scenarios {
  with_tool(() => {
    line = "'looks red; B/b' 'looks black' --top 999 --had 'black, black, liver' --top 3"
    expect run_command(line).stdout == """
        4086389297/7787545600  52.5%  black
       4086389297/23362636800  17.5%  liver
       4086389297/70087910400   5.8%  blue merle
      16964849539/70087910400  24.2%  109 other coats

      The mother's chance of hiding merle is 1/5.
      {untested}

      """
    expect saved_picture().contains(">24.2%<")
  })
}

// Double merles among the rest.

test "double merles among the rest keep their warning and their note" with scenarios {
  with_tool(() => {
    dog = "'EE Bb DD KBKB aa Mm'"
    expect run_command("{dog} {dog} --top 1").stdout == """
      3/8  37.5%  blue merle
      5/8  62.5%  5 other coats, including 2 double merles (25.0% of all puppies)  [Health warning: may be deaf or blind]

      Each puppy's chance of being a double merle is 1/4.

      """
    picture = saved_picture()
    expect picture.count("Health warning") == 1 and picture.contains("double merle is 1/4.")
  })
}

test "the rest's line and card give the double merles' own chance" with scenarios {
  with_tool(() => {
    expect run_command("'looks blue merle' 'looks blue merle' --top 1").stdout == """
      410/1323  31.0%  blue merle
      913/1323  69.0%  167 other coats, including 56 double merles (25.0% of all puppies)  [Health warning: may be deaf or blind]

      Each puppy's chance of being a double merle is 1/4.
      {untested}

      """
    picture = saved_picture()
    expect picture.contains(">56 double merles (25.0% of<") and picture.contains(">all puppies)<")
  })
}

test "a double merle with a line of its own isn't in the rest's percentage" with scenarios {
  with_tool(() => {
    dog = "'EE Bb DD kyky atat Mm'"
    expect run_command("{dog} {dog} --top 2").stdout == """
       3/8  37.5%  blue merle with tan points
      3/16  18.8%  black with tan points
      3/16  18.8%  double blue merle with tan points  [Health warning: may be deaf or blind]
       1/4  25.0%  3 other coats, including 1 double merle (6.3% of all puppies)  [Health warning: may be deaf or blind]

      Each puppy's chance of being a double merle is 1/4.

      """
  })
}
