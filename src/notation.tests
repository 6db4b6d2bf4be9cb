const plain = "E/e B/b D/d KB/ky Ay/at M/m"

fn rejection(text: Str) -> Text {
  _ = parse(text) catch e { return "{e.position}: {e.problem.message()}" }
  "accepted"
}

test "loci can come in any order, with spaces or commas between them" {
  expect written(parse(plain)) == plain
  expect written(parse(" M/m,Ay/at, KB/ky\tD/d\nB/b  E/e ")) == plain
}

test "either allele can be an either-or" {
  text = "Em|E|e/e B/B|b D|d/d|D ky/ky at/Ay|aw|at|a m/m"
  expect written(parse(text)) == text
}

test "every pair reads the same with its slash as without" {
  locus = each(Locus.all)
  for first in locus.alleles() {
    for second in locus.alleles() {
      for slash in ["/", ""] {
        var words = plain.split_text(" ").map(word => "{word}")
        words[Int(locus)] = "{first.symbol}{slash}{second.symbol}"
        expect parse(words.join(" "))[Int(locus)] == Gene { first: [first], second: [second] }
      }
    }
  }
}

test "an unknown allele is rejected with its position" {
  expect rejection("E/e B/x") == "7: unknown allele \"x\""
  expect rejection("Eg/e") == "1: unknown allele \"Eg\""
  expect rejection("E/e ay/at") == "5: unknown allele \"ay\""
  expect rejection("E/e K/k") == "5: unknown allele \"K\""
  expect rejection("E/e D/D|d1") == "9: unknown allele \"d1\""
  expect rejection("Ee Bd") == "4: unknown allele \"Bd\""
  expect rejection("Ee BB|b") == "4: unknown allele \"BB\""
}

test "a malformed genotype is rejected with its position" {
  expect rejection("E/e B/") == "7: expected an allele"
  expect rejection("E/e B/?") == "7: expected an allele"
  expect rejection("E/e B|/b") == "7: expected an allele"
  expect rejection("E/e é/e") == "5: expected an allele"
  expect rejection("Em B/b") == "3: expected a slash and a second allele"
  expect rejection("E|e B/b") == "4: expected a slash and a second allele"
  expect rejection("E/e/e") == "4: expected a space, as a locus has just two alleles"
  expect rejection("E/b") == "3: b doesn't belong to the extension locus (Em, E, e)"
  expect rejection("D/d  B/ky") == "8: ky doesn't belong to the brown locus (B, b)"
  expect rejection("B|d/b") == "3: d doesn't belong to the brown locus (B, b)"
  expect rejection("B/b|B|b") == "7: b is already in this either-or"
  expect rejection("E/e B/b ee") == "9: the extension locus is given twice"
}

test "a locus that's given twice is reported before a later mistake in the same pair" {
  expect rejection("Ee E/x") == "4: the extension locus is given twice"
  expect rejection("Ee e|e/e") == "4: the extension locus is given twice"
  expect rejection("Ee E") == "4: the extension locus is given twice"
}

test "a locus that's left out isn't guessed" {
  expect rejection("") == "1: the extension locus (Em, E, e) is missing"
  expect rejection("Ee Bb Dd kyky atat") == "19: the merle locus (M, m) is missing"
}

fn expect_typo_is_never_guessed(at: Int, typo: Char) {
  text = "{plain[..at]}{typo}{plain[at + 1..]}"
  genotype = parse(text) catch e {
    start_of_gene = (plain[..at].find_last(' ') else -1) + 1
    end_of_gene = at + 1 + plain[at + 1..].find_or_end(' ')
    expect start_of_gene < e.position <= end_of_gene + 1
    return
  }

  // An m in place of the first slash makes another valid pair, which is written with its slash.
  words = text.split_in(separators).filter(word => word != "")
  expect written(genotype) == words.join(" ").replace("Eme ", "Em/e ")
}

test "a typo is either rejected within its gene, or read just as it was typed" (
  place: u8,
  typo: Char,
) {
  expect_typo_is_never_guessed(Int(place) % plain.size, typo)
}

test "no ASCII typo in any place is guessed at" {
  for at in 0..plain.size {
    for byte in 0..128 { expect_typo_is_never_guessed(at, Char(u8(byte))) }
  }
}
