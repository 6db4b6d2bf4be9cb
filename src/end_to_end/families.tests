// Parents that are given by their looks, and earlier puppies.
import server/scenarios { run_command }
import ../main { saved_picture, untested, with_tool }

test "parents may be given by their looks" with scenarios {
  with_tool(() => {
    result = run_command("'looks lilac with tan points' 'Looks  Lilac with tan points'")
    expect result.exit_code == 0
    expect result.stdout == """
      64/81  79.0%  lilac with tan points
        1/9  11.1%  creamy red with a lilac nose
       8/81   9.9%  lilac

      {untested}

      """
  })
}

test "a black dog may be dominant black or recessive black" with scenarios {
  with_tool(() => {
    expect run_command("'looks black; E/E B/B D/D' 'EE BB DD kyky atat mm'").stdout == """
       4/7  57.1%  black
      5/42  11.9%  black with brindle points
      5/42  11.9%  black with tan points
      1/21   4.8%  brindle
      1/21   4.8%  sable
      1/21   4.8%  wolf sable
      1/21   4.8%  wolf sable brindle

      {untested}

      """
    picture = saved_picture()
    expect picture.contains(">Mother: looks black; E/E B/B D/D<") and picture.contains(untested)
  })
}

test "--had may be repeated, and works with plain genotypes" with scenarios {
  with_tool(() => {
    dog = "'EE B/B|b DD kyky atat mm'"
    had = "--had 'black with tan points' {each("--had ", "--had=")}'Black with Tan Points'"
    expect run_command("{dog} {dog} {had}").stdout == """
      73/76  96.1%  black with tan points
       3/76   3.9%  liver with tan points

      The alternatives of each either-or are counted as equally likely.

      """
    picture = saved_picture()
    expect picture.contains(">Earlier puppies: black with tan points, black with tan points<")
  })
}

test "the order of the puppies changes no chance" with scenarios {
  with_tool(() => {
    parents = "'looks red; B/b' 'looks black'"
    result = run_command("{parents} --had 'black, black, liver merle, red'")
    expect result.exit_code == 0
    expect run_command("--had 'red, black' {parents} --had 'liver merle, black'") == result
  })
}

test "twenty puppies give long fractions, and a chance that's all but certain" with scenarios {
  with_tool(() => {
    had = "'{"black, ".repeat(19)}black'"
    expect run_command("'looks black; EE KBKB' 'looks lilac; EE KBKB' --had {had}").stdout == """
      1099513724929/1099515822084  >99.9%  black
            1048577/1099515822084   <0.1%  blue
            1048577/1099515822084   <0.1%  liver
                  1/1099515822084   <0.1%  lilac

      {untested}

      """
  })
}
