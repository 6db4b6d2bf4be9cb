// Lays out a litter's labeled swatches as one SVG picture.
import crc
import markup
import ./chance { Chance }
import ./coat
import ./layout { Layout, caption_baseline, card_height, card_width, line_height, margin }
import ./litter { Outcome }
import ./palette
import ./portrait

// As many characters of a name as fit across a card.
const name_width = 26

// As many characters of a caption as fit across the narrowest sheet. A whole genotype does.
const caption_width = 88

// As many characters of a fraction and its percentage as fit across a card.
const odds_width = 23

// `captions` are for the top of the picture, and a long one takes several lines.
pub fn svg(outcomes: [Outcome], captions: [Text]) -> Text {
  claim result == drawing(outcomes, caption_lines(captions)).xml()

  drawing(outcomes, caption_lines(captions)).xml()
}

fn caption_lines(captions: [Text]) -> List<Text> {
  captions.flat_map(caption => wrap(caption, caption_width))
}

fn drawing(outcomes: [Outcome], captions: [Text]) -> Html {
  // Every outcome's card is in the picture, at the place that the layout gives it.
  claim every at, outcome in outcomes {
    if placed_card(outcome, Layout(outcomes.size, captions.size).corner(at)) returns placed {
      result.text().contains(placed.text())
    }
  }

  sheet = Layout(outcomes.size, captions.size)
  var parts: Html = ""
  for at, caption in captions {
    parts.add("<text x='{margin}' y='{caption_baseline(at)}' font-size='13'>{caption}</text>\n")
  }

  for at, outcome in outcomes {
    invariant every done in 0..at {
      if placed_card(outcomes[done], sheet.corner(done)) returns placed {
        parts.text().contains(placed.text())
      }
    }

    parts.add(placed_card(outcome, sheet.corner(at)))
  }

  page(sheet.width(), sheet.height(), portrait.definitions(), parts)
}

fn page(width: Int, height: Int, definitions: Html, parts: Html) -> Html {
  claim result.text().contains(parts.text())

  """
    <svg xmlns="http://www.w3.org/2000/svg" width="{width}" height="{height}" viewBox="0 0 {width} {height}" font-family="sans-serif">
    <title>Possible coats</title>
    <defs>
    {definitions}
    </defs>
    <rect width="{width}" height="{height}" fill="#f4f1ea"/>
    <text x="{margin}" y="{margin + 20}" font-size="22" font-weight="bold">Possible coats, and each puppy's chance</text>
    {parts}</svg>

    """
}

fn placed_card(outcome: Outcome, corner: layout.Corner) -> Html {
  claim result.text().contains(card(outcome).text())
  claim result.text()
    .starts_with("<g class='outcome' transform='translate({corner.x} {corner.y})'>")

  "<g class='outcome' transform='translate({corner.x} {corner.y})'>\n{card(outcome)}\n</g>\n"
}

fn card(outcome: Outcome) -> Html {
  // Patches are drawn just for a coat that carries merle, and isn't recessive red.
  claim (portrait.patches_layer called)
    == (outcome.coat.merle is not :absent and outcome.coat.pattern is not :red)

  // Once they're drawn, they aren't left off the card.
  claim if portrait.patches_layer called { portrait.has_patches(result) }

  // A double merle's card has the warning.
  claim if outcome.coat.merle is :double {
    result.text().contains("Health warning: may be deaf or blind")
  }

  center = card_width / 2
  var labels = List<Html>()
  for at, line in wrap(outcome.coat.name(), name_width) {
    labels.push("<text x='{center}' y='{255 + at * line_height}' font-size='14'>{line}</text>")
  }

  if outcome.coat.needs_warning() {
    labels.push("""
      <rect y="{card_height - 26}" width="{card_width}" height="26" rx="4" fill="#b3261e"/>
      <text x="{center}" y="{card_height - 9}" font-size="11.5" fill="#fff">{coat.warning}</text>
      """)
  }

  seed = crc.crc32(0, outcome.coat.name())  // So a coat looks the same in every litter.
  odds = odds_text(outcome.chance)
  """
    <rect width="{card_width}" height="{card_height}" rx="6" fill="#fff" stroke="#d8d2c4"/>
    <rect x="8" y="8" width="{card_width - 16}" height="{portrait.size + 4}" rx="4" fill="#c9ddd3"/>
    <g transform="translate({center - portrait.size / 2} 12)">
    {portrait.paint(palette.of(outcome.coat), seed)}
    </g>
    <g text-anchor="middle">
    <text x="{center}" y="236" font-size="15" font-weight="bold">{odds}</text>
    {labels}
    </g>
    """
}

fn odds_text(odds: Chance) -> Text {
  percent = chance.percent_text(odds)
  both = "{chance.fraction_text(odds)} ({percent})"
  if both.size <= odds_width { both } else { percent }
}

fn wrap(text: Str, width: Int) -> List<Text> {
  var lines = List<Text>(), line = ""
  for word in text.words() {
    if line.size + 1 + word.size > width { lines.push(replace(edit line, "")) }
    if not line.is_empty() { line.push(' ') }
    line.add(word)
  }

  lines + [line]
}
