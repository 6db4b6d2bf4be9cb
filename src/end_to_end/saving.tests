// Where the picture is saved, and what happens if it can't be. A wrong name is in options.tests.
import file_details
import system
import server/scenarios { CommandResult, main_host, read_file, run_command, write_file }
import ../main { all_files, black, with_tool }

fn make_link(at: Str, target: Str) {
  main_host().edit_disk(disk => {
    with Fs, Disk, FileInfo, FileControl = edit disk {
      file_details.make_symlink(system.any_path(target), system.any_path(at))
    }
  })
}

test "--out names the picture" with scenarios {
  with_tool(() => {
    expect run_command("{black} {black} --out rex.svg").exit_code == 0
    expect read_file("rex.svg") is not none
    expect read_file("litter.svg") is none
  })
}

test "the ending may have capitals, and the name is kept as it was typed" with scenarios {
  with_tool(() => {
    name = each("Rex.SVG", "rex.sVg", "rex.png.svg", ".svg")
    parents = "'EE BB DD kyky atat mm' 'EE Bb DD kyky atat Mm'"
    expect run_command("{parents} --out {name}") == CommandResult {
      stdout: "1/2  50.0%  black with tan points\n1/2  50.0%  blue merle with tan points\n",
      stderr: "Saved the picture as {name}\n",
    }

    expect read_file(name) is some(picture) and picture.starts_with("<svg")
  })
}

test "of two names, the last is used" with scenarios {
  with_tool(() => {
    expect run_command("{black} {black} -o first.svg -o last.svg").exit_code == 0
    expect read_file("first.svg") is none and read_file("last.svg") is not none
  })
}

test "a picture that can't be saved is reported, after the list" with scenarios {
  with_tool(() => {
    before = all_files()
    expect run_command("{black} {black} -o nowhere/rex.svg") == CommandResult {
      exit_code: 1,
      stdout: "1/1  100.0%  black\n",
      stderr: "coats: the picture wasn't saved: \"nowhere/rex.svg\": no such file or folder\n",
    }

    expect all_files() == before
  })
}

// Links.

test "a link doesn't let the picture replace my notes" with scenarios {
  with_tool(() => {
    write_file("notes.txt", "my notes\n")
    make_link("l.svg", "notes.txt")
    result = run_command("{black} {black} -o l.svg")
    expect read_file("notes.txt") == "my notes\n"
    expect result == CommandResult {
      exit_code: 1,
      stdout: "1/1  100.0%  black\n",
      stderr: "coats: the picture wasn't saved: l.svg is a link to notes.txt, which doesn't end in .svg\n",
    }
  })
}

test "through any links, the picture is saved just if they end at an .svg name" with scenarios {
  with_tool(() => {
    (first, option) = each(("litter.svg", ""), ("l.svg", "-o l.svg"))
    between: List<Text> = each([], ["b.svg"], ["b.txt"], ["b.txt", "c.svg"])
    (end, is_svg) = each(
      ("notes.txt", false),
      ("svg", false),
      ("rex.svg.bak", false),
      ("old.svg/notes", false),
      ("rex.svg", true),
      ("pics/Rex.SVG", true),
    )
    for name in ["old.svg/other", "pics/other"] { write_file(name, "another file\n") }
    if each(true, false) { write_file(end, "earlier\n") }

    names = ["{first}"] + between + ["{end}"]
    for at in 1..names.size { make_link(names[at - 1], names[at]) }
    var expected = all_files()
    result = run_command("{black} {black} {option}")
    expect result.stdout == "1/1  100.0%  black\n"
    if is_svg {
      expect result.exit_code == 0 and result.stderr == "Saved the picture as {first}\n"
      expect read_file(end) is some(picture) and picture.starts_with("<svg")
      expected[end] = main_host().read_file_bytes(end) else panic("it wasn't saved")
    } else {
      expect result.exit_code == 1
      expect result.stderr.ends_with("{first} is a link to {end}, which doesn't end in .svg\n")
    }

    expect all_files() == expected
  })
}

test "a link that can't be followed saves nothing" with scenarios {
  with_tool(() => {
    make_link("l.svg", each("l.svg", "nowhere/notes.txt"))
    before = all_files()
    result = run_command("{black} {black} -o l.svg")
    expect result.exit_code == 1 and result.stdout == "1/1  100.0%  black\n"
    expect result.stderr.ends_with("l.svg is a link that can't be followed to an .svg file\n")
    expect all_files() == before
  })
}
