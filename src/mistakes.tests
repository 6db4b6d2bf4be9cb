import ./coat
import ./description
import ./looks
import ./notation

test "whatever is typed, a mistake's position is inside it or just past its end" (
  start: u8,
  rest: Text,
) {
  valid = "E/e Bb D/D|d kbr/ky atat M/m"
  typed = "{valid.first_bytes(Int(start) % 29)}{rest}"
  _ = notation.parse(typed) catch mistake {
    expect 1 <= mistake.position <= typed.char_count() + 1
    expect typed[..mistake.position - 1].is_ascii()
    expect rejection(:mother, typed, mistake).lines()[2].size == 2 + mistake.position
    return
  }
}

test "the caret stays under the mistake when tabs or line breaks come before it" {
  typed = "Ee{each("\t", "\r\n", ", ")}B/x\u{1b}[0m"
  _ = notation.parse(typed) catch mistake {
    [_, echo, caret, ..] = rejection(:mother, typed, mistake).lines() else panic("it's cut short")
    expect echo.find('x') == caret.find('^')
    expect not echo.chars.any(char => char.is_unsafe_to_print())
    return
  }

  panic("it was accepted")
}

test "the guide to names has every word of every name" {
  words = name_guide.split_in(ascii_set(" \n[],.\""))
  for coat in coat.all_coats() {
    expect looks.of(coat).name().words().all(word => words.has(word))
  }
}

test "merle is asked for just when the tests need an M that the look leaves out" {
  (tests, needs_merle) = each(
    ("Mm", true),
    ("m/M", true),
    ("MM", true),
    ("M|m/M", true),
    ("bb M/m|M", true),
    ("bb M|m/m", false),
    ("bb M|m/M|m", false),
    ("bb mm", false),
    ("bb", false),
  )
  for name in Set.of(coat.all_coats().map(coat => looks.of(coat).name())) {
    typed = "looks {name}; {tests}"
    is_asked_for = needs_merle and not name.words().any(word => word is "red" | "merle")
    _ = description.parent(typed) catch mistake {
      text = rejection(:mother, typed, mistake)
      expect mistake.position == "looks {name};".size
      expect text.lines()[0].ends_with(": these tests can't fit a dog of that look")
      expect text.contains("needs \"merle\" in its look, however faint") == is_asked_for
      continue
    }

    expect not is_asked_for
  }
}
