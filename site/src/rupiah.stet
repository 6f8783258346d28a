// Sums of money. They're whole rupiah everywhere, so no total is ever rounded by accident.
import unicode

pub const max_rupiah = 999_999_999

// An amount that someone can enter.
pub type Rupiah = Int where 0 <= it <= max_rupiah
pub type Price = Int where 1 <= it <= max_rupiah

// A sum of such amounts. Its limit is above the dearest basket that can be entered, and is there so
// that the prover can see that nothing overflows.
pub const max_total = 10_000_000_000_000
pub type Total = Int where 0 <= it <= max_total

// Writes a number as Indonesians do, with dots between the thousands.
pub fn digits(amount: Int) -> Text { amount.with_commas().replace(",", ".") }

pub fn rp(amount: Int) -> Text { "Rp{digits(amount)}" }

// The shorthand that's printed on vouchers, and how many zeros each one stands for.
const shorthands: List<(Text, Int)> = [("ribu", 3), ("rb", 3), ("k", 3), ("juta", 6), ("jt", 6)]

// Reads an amount such as "Rp150.000", "150000", "150.000,-", "150rb" or "1,5jt". Anything that
// isn't plainly a whole number of rupiah, such as "12.5", gives none.
pub fn read(typed: Str) -> Rupiah? {
  lower = unicode.trim(typed).lower_ascii()
  text = unicode.trim(lower.strip_prefix("rp.") else lower.strip_prefix("rp") else lower)
  for (suffix, zeros) in shorthands {
    if text.strip_suffix(suffix) is some(number) { return read_scaled(unicode.trim(number), zeros) }
  }

  if text.strip_suffix(",-") is some(number) { return read_grouped(number, '.') }
  if text.strip_suffix(",00") is some(number) {
    // "150,00" may be a slip for "150,000".
    amount = try read_grouped(number, '.')
    return if amount >= 1000 { amount } else { none }
  }

  read_grouped(text, '.') else read_grouped(text, ',')
}

// Reads digits that are either run together or in threes, with this mark between them.
fn read_grouped(text: Str, mark: u8) -> Rupiah? {
  groups = text.split(mark).list()
  if groups.size > 1 and not (1 <= groups[0].size <= 3 and groups[1..].all(it => it.size == 3)) {
    return none
  }

  Rupiah.of(try groups.join("").parse_digits(10))
}

// Reads the "1,5" of "1,5jt". Three decimals are refused, since "1.500rb" could be two amounts.
fn read_scaled(text: Str, zeros: Int) -> Rupiah? {
  number = text.replace(",", ".")
  (whole, after_mark) = number.cut('.')
  decimals = after_mark else ""
  if whole.is_empty() or decimals.size > 2 { return none }

  Rupiah.of(try "{whole}{decimals.pad_end(zeros, fill: '0')}".parse_digits(10))
}
