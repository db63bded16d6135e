// The least that can be paid in each currency.
import ./units { Money }

const without_hundredths: List<Text> = [
  "BIF", "CLP", "DJF", "GNF", "ISK", "JPY", "KMF", "KRW", "PYG", "RWF", "UGX", "VND", "VUV", "XAF",
  "XOF", "XPF",
]

// Every other code has hundredths here, even one such as KWD that really has thousandths.
pub fn has_hundredths(currency: Str) -> Bool { not without_hundredths.has(currency) }

pub fn smallest_unit(currency: Str) -> Money {
  if has_hundredths(currency) { 0.01 } else { 1 }
}
