// A pattern as the searches for cards see it, and the line that it makes of a hand.

must not panic

import ../lines { Line }
import ./hands { Hand }

// The positions in a hand that one pattern needs.
pub type Shape = List<Size>

pub fn line_of(card: Size, hand: Hand, shape: Shape) -> Line {
  proved require is_shape(shape, hand.size)
  claim result.card == card and result.items.size > 0

  Line { card, items: shape.map(position => hand[position]) }
}

pub spec fn is_shape(shape: [Size], hand_size: Int) -> Bool {
  shape.size > 0 and every position in shape { position < hand_size }
}
