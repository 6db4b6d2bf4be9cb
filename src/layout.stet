// Where the captions and the cards go on the sheet, in pixels from its top left corner.

pub const margin = 24
pub const card_width = 232
pub const card_height = 324
pub const line_height = 18
const gap = 16

pub type Layout { pub readonly cards: Size, pub readonly captions: Size, columns: Int where it > 0 }

pub fn Layout.new(cards: Size, captions: Size) -> Layout {
  claim result.cards == cards and result.captions == captions

  // Keeps the sheet roughly square, and wide enough for the longest genotype in a caption.
  Layout { cards, captions, columns: if cards <= 3 { 3 } else { max(4, cards.isqrt()) } }
}

pub fn Layout.width(self) -> Int { 2 * margin + @columns * (card_width + gap) - gap }

pub fn Layout.height(self) -> Int {
  @cards_top() + @cards.ceil_div(@columns) * (card_height + gap) - gap + margin
}

pub fn caption_baseline(at: Size) -> Int { margin + 44 + at * line_height }

fn Layout.cards_top(self) -> Int { margin + 40 + @captions * line_height }

pub data Corner { x: Int, y: Int }

// Returns the top left corner of a card.
pub fn Layout.corner(self, at: Size) -> Corner {
  // Every card is on the sheet, and below the captions.
  claim if at < @cards {
    0 <= result.x <= @width() - card_width and 0 <= result.y <= @height() - card_height
  }

  claim every caption in 0..@captions { caption_baseline(caption) < result.y }

  Corner {
    x: margin + at % @columns * (card_width + gap),
    y: @cards_top() + at / @columns * (card_height + gap),
  }
}

// No card covers any of another, and they're in reading order.
pub proof fn cards_never_overlap(layout: Layout, earlier: Size, later: Size) {
  require earlier < later

  spec first = layout.corner(earlier)
  spec second = layout.corner(later)
  claim (second.y == first.y and second.x >= first.x + card_width)
    or second.y >= first.y + card_height
}
