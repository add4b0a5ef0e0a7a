// Puts figures into words.
import ./number { superscript }

// What the starting value has been multiplied by after some doublings, or halvings.
pub fn multiple(doublings: Int) -> Text {
  count = doublings.abs()
  sign = if doublings < 0 { "÷" } else { "×" }
  sign + if count < 20 { (1 << count).with_commas() } else { "2{superscript(count)}" }
}

expect [-2, 0, 10, 63].map(multiple) == ["÷4", "×1", "×1,024", "×2⁶³"]
