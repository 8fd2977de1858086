// The made-up sites that the example tests ask. A gain depends on all of a site's content, so a
// test that needs one more text passes it as `extra`, and doesn't add it here.

import wholequery { Corrector }
import ./helpers { corrector_of }

const portal_content: List<Text> = [
  "a piece of cake",
  "a piece of paper",
  "a piece of chocolate cake",
  "world peace treaty",
  "chocolate cake recipe",
  "flights from New York",
  "flights to London",
  "order form template",
  "keyboard for PS 5",
  "café au lait",
  "don't panic",
  "новый год",
  "می\u{200c}خواهم",
]

// It has a little of everything.
pub fn portal() -> Corrector { corrector_of(portal_content, 100) }

const shop_content: List<Text> = [
  "chocolate cake recipe",
  "27 monitor stand",
  "men's shoes",
  "it doesn't work",
  "straight A's",
  "flicker photos",
]

// It has sizes in inches, and words that are near the names of brands.
pub fn shop(extra: Text = "") -> Corrector { corrector_of(shop_content + [extra], 30) }

pub const recipes_content: List<Text> = [
  "piece of cake",
  "peace talks",
  "chocolate cake",
  "chocolate cake recipe",
  "chocolate chip cookies",
  "it doesn't work",
  "flicker photos",
  "iphone 15 case",
]

// Several of its words begin alike.
pub fn recipes(extra: Text = "") -> Corrector { corrector_of(recipes_content + [extra], 30) }

const brands_content: List<Text> = [
  "piece of cake",
  "peace talks",
  "chocolate cake recipe",
  "chocolate chip cookies",
  "it doesn't work",
  "iPhone 15 case",
  "New York",
  "USB cable",
  "éclair",
  "шоколад",
]

// Several of its words have capitals of their own.
pub fn brands(extra: Text = "") -> Corrector { corrector_of(brands_content + [extra], 30) }

const polyglot_content: List<Text> = [
  "piece of cake",
  "chocolate cake recipe",
  "it doesn't work",
  "tshirt",
  "email list",
  "rewritten",
  "be kind",
  "été",
  "été indien",
  "eye drops",
  "déjà vu",
  "nước mắm",
  "דוח שנתי",
  "Schoko\u{ad}lade",
]

// It has words that are often hyphenated, accents, Hebrew and a soft hyphen.
pub fn polyglot(extra: Text = "") -> Corrector { corrector_of(polyglot_content + [extra], 30) }

pub const market_content: List<Text> = [
  "piece of cake",
  "peace talks",
  "chocolate cake recipe",
  "cake 100",
  "photos flicker",
  "fiver gigs",
  "tshirt",
  "déjà vu",
  "삼선의 제품",
]

// It shows the limits that README.md warns of.
pub fn market() -> Corrector { corrector_of(market_content, 30) }
