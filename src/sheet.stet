// Lays out a litter's labeled swatches as one SVG picture.
import crc
import markup
import ./chance { Chance }
import ./coat { Coat }
import ./layout { Layout, caption_baseline, card_height, card_width, line_height, margin }
import ./palette
import ./portrait
import ./report
import ./shortlist { Row }

// As many characters of a name as fit across a card.
const name_width = 26

// As many characters of a caption as fit across the narrowest sheet. A whole genotype does.
const caption_width = 88

// As many characters of a fraction and its percentage as fit across a card.
const odds_width = 23

// `captions` are for the top of the picture, and a long one takes several lines.
pub fn svg(rows: [Row], captions: [Text]) -> Text {
  claim result == drawing(rows, caption_lines(captions)).xml()

  drawing(rows, caption_lines(captions)).xml()
}

fn caption_lines(captions: [Text]) -> List<Text> {
  captions.flat_map(caption => wrap(caption, caption_width))
}

fn drawing(rows: [Row], captions: [Text]) -> Html {
  // Every row's card is in the picture, at the place that the layout gives it.
  claim every at, row in rows {
    if placed_card(row, Layout(rows.size, captions.size).corner(at)) returns placed {
      result.text().contains(placed.text())
    }
  }

  sheet = Layout(rows.size, captions.size)
  var parts: Html = ""
  for at, caption in captions {
    parts.add("<text x='{margin}' y='{caption_baseline(at)}' font-size='13'>{caption}</text>\n")
  }

  for at, row in rows {
    invariant every done in 0..at {
      if placed_card(rows[done], sheet.corner(done)) returns placed {
        parts.text().contains(placed.text())
      }
    }

    parts.add(placed_card(row, sheet.corner(at)))
  }

  page(sheet.width(), sheet.height(), portrait.definitions(), parts)
}

fn page(width: Int, height: Int, definitions: Html, parts: Html) -> Html {
  claim result.text().contains(parts.text())

  """
    <svg xmlns="http://www.w3.org/2000/svg" width="{width}" height="{height}" viewBox="0 0 {width} {height}" font-family="sans-serif">
    <title>Possible coats</title>
    <defs>
    {definitions}
    </defs>
    <rect width="{width}" height="{height}" fill="#f4f1ea"/>
    <text x="{margin}" y="{margin + 20}" font-size="22" font-weight="bold">Possible coats, and each puppy's chance</text>
    {parts}</svg>

    """
}

fn placed_card(row: Row, corner: layout.Corner) -> Html {
  claim result.text().contains(card(row).text())
  claim result.text()
    .starts_with("<g class='outcome' transform='translate({corner.x} {corner.y})'>")

  "<g class='outcome' transform='translate({corner.x} {corner.y})'>\n{card(row)}\n</g>\n"
}

fn card(row: Row) -> Html {
  // Patches are drawn just for a coat that carries merle, and isn't recessive red.
  claim (portrait.patches_layer called)
    == (row.subject is :coat(shown) and shown.merle is not :absent and shown.pattern is not :red)

  // Once they're drawn, they aren't left off the card.
  claim if portrait.patches_layer called { portrait.has_patches(result) }

  // A double merle's card has the warning, even if that's the card for the rest.
  claim if row.has_double_merle() {
    result.text().contains("Health warning: may be deaf or blind")
  }

  // The card for the rest has no portrait, so its words go in the middle.
  (swatch, odds_baseline): (Html, Int) = match row.subject {
    :coat(shown) => (framed_portrait(shown), 236)
    :rest(_) => ("", card_height / 2 - line_height / 2)
  }

  center = card_width / 2
  var labels = List<Html>()
  for at, line in wrap(report.row_name(row), name_width) {
    baseline = odds_baseline + 19 + at * line_height
    labels.push("<text x='{center}' y='{baseline}' font-size='14'>{line}</text>")
  }

  if row.needs_warning() {
    labels.push("""
      <rect y="{card_height - 26}" width="{card_width}" height="26" rx="4" fill="#b3261e"/>
      <text x="{center}" y="{card_height - 9}" font-size="11.5" fill="#fff">{coat.warning}</text>
      """)
  }

  odds = odds_text(row.chance)
  """
    <rect width="{card_width}" height="{card_height}" rx="6" fill="#fff" stroke="#d8d2c4"/>
    {swatch}
    <g text-anchor="middle">
    <text x="{center}" y="{odds_baseline}" font-size="15" font-weight="bold">{odds}</text>
    {labels}
    </g>
    """
}

fn framed_portrait(shown: Coat) -> Html {
  seed = crc.crc32(0, shown.name())  // So a coat looks the same in every litter.
  """
    <rect x="8" y="8" width="{card_width - 16}" height="{portrait.size + 4}" rx="4" fill="#c9ddd3"/>
    <g transform="translate({card_width / 2 - portrait.size / 2} 12)">
    {portrait.paint(palette.of(shown), seed)}
    </g>
    """
}

fn odds_text(odds: Chance) -> Text {
  percent = chance.percent_text(odds)
  both = "{chance.fraction_text(odds)} ({percent})"
  if both.size <= odds_width { both } else { percent }
}

fn wrap(text: Str, width: Int) -> List<Text> {
  var lines = List<Text>(), line = ""
  for word in text.words() {
    if line.size + 1 + word.size > width { lines.push(replace(edit line, "")) }
    if not line.is_empty() { line.push(' ') }
    line.add(word)
  }

  lines + [line]
}
