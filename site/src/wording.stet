// Puts figures into words.
import ./heading { plural }
import ./number { Number, superscript }
import ./track { Phase, Track }

// What the starting value has been multiplied by after some doublings, or halvings.
pub fn multiple(doublings: Int) -> Text {
  count = doublings.abs()
  sign = if doublings < 0 { "÷" } else { "×" }
  sign + if count < 20 { (1 << count).with_commas() } else { "2{superscript(count)}" }
}

expect [-2, 0, 10, 63].map(multiple) == ["÷4", "×1", "×1,024", "×2⁶³"]

// A measurement, which isn't negative, with only as many places as are worth reading.
fn rounded(amount: F64) -> Text {
  if amount >= 99.95 { return amount.round().to_int_clamped().with_commas() }
  if amount >= 0.995 { return amount.to_fixed(1) }
  if amount < 1e-9 { return "0" }
  amount.to_fixed((1.0 - amount.log10().floor()).to_int_clamped(0, 12))
}

// `rate` is in octaves per unit of time.
pub fn growth(rate: F64, unit: Str) -> Text {
  if rate.abs() > 10.0 {
    return "{rounded(rate.abs())} {if rate > 0.0 { "doublings" } else { "halvings" }} per {unit}"
  }

  percent = (rate.exp2() - 1.0) * 100.0
  "{if percent < 0.0 { "−" } else { "+" }}{rounded(percent.abs())}% per {unit}"
}

expect growth(1.0, "day") == "+100% per day"
expect growth(-1.0, "day") == "−50.0% per day"
expect growth(0.001, "year") == "+0.069% per year"
expect growth(2000.0, "step") == "2,000 doublings per step"

// What a track of steady addition adds or takes away.
pub fn gain(track: Track) -> Text {
  amount = track.series.gain_from(track.start) else panic("a line has no gaps")
  verb = if amount.digits.negative { "takes away" } else { "adds" }
  size = Number { ..amount, digits: amount.digits.abs() }
  "{verb} {size.shown()} per {track.series.timeline.unit()}"
}

pub fn doubling_time(phase: Phase, unit: Str) -> Text? {
  if phase.pace == :level { return none }
  verb = if phase.rate > 0.0 { "doubles" } else { "halves" }
  time = rounded(1.0 / phase.rate.abs())
  if time == "1.0" { "{verb} every {unit}" } else { "{verb} every {time} {plural(unit)}" }
}
