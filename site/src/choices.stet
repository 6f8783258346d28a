// Lists every way to take some of the items, or some of the vouchers. The search can only miss a
// plan if these lists do, so each is proved to be complete.

// A portion is what one order has of the basket. Its `counts` take anything from none to all of
// each quantity.
pub fn is_portion(counts: [Int], quantities: [Int]) -> Bool {
  claim result
    == (counts.size == quantities.size
      and every i in 0..counts.size { 0 <= counts[i] <= quantities[i] })

  if counts.is_empty() or quantities.is_empty() { return counts.size == quantities.size }
  0 <= counts[0] <= quantities[0] and is_portion(counts[1..], quantities[1..])
}

pub fn portions(quantities: [Int]) -> List<List<Int>> {
  claim every counts: List<Int> { result.has(counts) == is_portion(counts, quantities) }

  if quantities.is_empty() { return [[]] }
  rests = portions(quantities[1..])
  var found = List<List<Int>>()
  for count in 0..=quantities[0] {
    invariant every counts: List<Int> {
      found.has(counts) == (counts.size > 0 and 0 <= counts[0] < count and rests.has(counts[1..]))
    }

    found.append(rests.map(rest => [count] + rest))
  }

  found
}

// What's left of the quantities once a portion has been taken.
pub fn remainder(counts: [Int], quantities: [Int]) -> List<Int> {
  require is_portion(counts, quantities)
  claim never panics except ["deep recursion"]
  claim is_portion(result, quantities)
  claim every i in 0..quantities.size { counts[i] + result[i] == quantities[i] }

  List.filled_by(quantities.size, i => quantities[i] - counts[i])
}

// Whether `part` is `whole` with any of its entries left out.
pub fn is_sublist<T: Equal>(part: [T], whole: [T]) -> Bool {
  claim if result {
    every entry in part { whole.has(entry) }
  }

  claim if result { part.size <= whole.size }

  if part.is_empty() { return true }
  if whole.is_empty() { return false }
  is_sublist(part, whole[1..]) or (part[0] == whole[0] and is_sublist(part[1..], whole[1..]))
}

pub fn sublists<T: Equal + Copy + Owned>(whole: [T]) -> List<List<T>> {
  claim every part: List<T> { result.has(part) == is_sublist(part, whole) }

  if whole.is_empty() { return [[]] }
  rests = sublists(whole[1..])
  rests + rests.map(rest => [whole[0]] + rest)
}
