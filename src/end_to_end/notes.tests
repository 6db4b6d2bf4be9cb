// The notes under the list.
import server/scenarios { run_command }
import ../main { black, saved_picture, untested, with_tool }

const missed_merle =
  "Merle is easily missed on a sable. These chances hold only if none was missed."

test "the notes come in their order" with scenarios {
  with_tool(() => {
    expect run_command("'looks pale red with a blue nose; Mm' 'looks red; m/M|m'").stdout
      .ends_with("""

        Each puppy's chance of being a double merle is 1/8.
        The mother's chance of hiding merle is 1/1.
        The father's chance of hiding merle is 1/2.
        The alternatives of each either-or are counted as equally likely.
        {untested}

        """)
  })
}

test "the picture has the notes, whichever allele of either parent is a guess" with scenarios {
  with_tool(() => {
    (guess, sure) = ("'EE BB DD KBKB aa {each("M|m/m", "m/M|m")}'", "'EE BB DD KBKB aa MM'")
    expect run_command(each("{guess} {sure}", "{sure} {guess}")).exit_code == 0
    picture = saved_picture()
    expect picture.contains("chance of being a double merle is 1/4.")
    expect picture.contains("counted as equally likely")
  })
}

// Merle that a red parent may hide.

test "a dog that looks red may hide merle, and so have double merles" with scenarios {
  with_tool(() => {
    expect run_command("'looks red; B/B D/D ky/ky at/at' 'EE BB DD kyky atat Mm'").stdout == """
      1/2  50.0%  blue merle with tan points
      1/4  25.0%  black with tan points
      1/4  25.0%  double blue merle with tan points  [Health warning: may be deaf or blind]

      Each puppy's chance of being a double merle is 1/4.
      The mother's chance of hiding merle is 3/4.
      {untested}

      """
  })
}

test "an either-or in a red parent's tests gives its chance of hiding merle" with scenarios {
  with_tool(() => {
    result = run_command("'looks red; B/B D/D' 'looks red; BB DD m/M|m'")
    expect result.exit_code == 0
    expect result.stdout == """
      1/2  50.0%  red (hidden merle)
      3/8  37.5%  red
      1/8  12.5%  red (hidden double merle)  [Health warning: may be deaf or blind]

      Each puppy's chance of being a double merle is 1/8.
      The mother's chance of hiding merle is 3/4.
      The father's chance of hiding merle is 1/2.
      The alternatives of each either-or are counted as equally likely.
      {untested}

      """
  })
}

test "hidden merle is only noted for a parent that looks red, and may have it" with scenarios {
  with_tool(() => {
    mother = each("looks red; mm", "ee BB DD KBKB aa M|m/m", "looks blue merle")
    result = run_command("'{mother}' {black}")
    expect result.exit_code == 0 and not result.stdout.contains("hiding")
  })
}

test "puppies without merle make a red parent's less likely" with scenarios {
  with_tool(() => {
    parents = "'EE BB DD kyky atat mm' 'looks red; BB DD kyky atat'"
    had = "'black with tan points, black with tan points,black with tan points'"
    expect run_command("{parents} --had {had}").stdout == """
      9/10  90.0%  black with tan points
      1/10  10.0%  blue merle with tan points

      The father's chance of hiding merle is 1/5.
      {untested}

      """
  })
}

test "no puppies clear a red dog of merle, and red ones say nothing of it" with scenarios {
  with_tool(() => {
    blacks = run_command("'looks red' 'looks black' --had {"black,".repeat(19)}black").stdout
    expect blacks.contains("The mother's chance of hiding merle is 1/524289.")
    reds = run_command("'looks red' 'looks red' --had {"red,".repeat(19)}red").stdout
    expect reds.count("chance of hiding merle is 3/4.") == 2
  })
}

// Merle that may be missed on a sable.

test "a sable parent brings a caution to the list and the picture" with scenarios {
  with_tool(() => {
    result = run_command("'looks sable' 'looks blue merle' --top 2")
    expect result.exit_code == 0
    expect result.stdout == """
      2552/11907  21.4%  black
      2552/11907  21.4%  blue merle
      6803/11907  57.1%  110 other coats

      {missed_merle}
      {untested}

      """
    expect saved_picture().count(">{missed_merle}<") == 1
  })
}

test "sable puppies bring the caution, though the only merles are among the rest" with scenarios {
  with_tool(() => {
    had = "'sable, sable, sable, sable, sable, sable'"
    expect run_command("'looks red' 'E/E|e BB DD kyky AyAy mm' --had {had} --top 1").stdout == """
      129/136  94.9%  sable
        7/136   5.1%  7 other coats

      The mother's chance of hiding merle is 1/33.
      {missed_merle}
      The alternatives of each either-or are counted as equally likely.
      {untested}

      """
  })
}

test "sables bring no caution if both parents are tested clear of merle" with scenarios {
  with_tool(() => {
    parents = "'looks liver sable; E/E D/D m/m' 'EE bb DD kyky atat mm'"
    expect run_command("{parents} --had 'liver sable'").stdout == """
      5/8  62.5%  liver sable
      1/4  25.0%  liver with tan points
      1/8  12.5%  liver wolf sable

      {untested}

      """
  })
}
