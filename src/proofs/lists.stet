// Facts about sums and filters of any list, which the other proofs share.

// Among items with different keys, at most one matches.
pub proof fn one_match<T: Exact>(items: [T], key: fn(T) -> Text, name: Text, amount: Int) {
  require items.all_distinct(key)
  claim items.sum(item => if key(item) == name { amount } else { 0 })
    == if items.any(item => key(item) == name) { amount } else { 0 }

  if items.size > 0 { one_match(items[..items.size - 1], key, name, amount) }
}

// Totals by name add up to the grand total, if each item has exactly one of the names.
pub proof fn sum_by_name<T: Exact>(
  names: [Text],
  items: [T],
  key: fn(T) -> Text,
  amount: fn(T) -> Int,
  total: fn(Text) -> Int,
) {
  require names.all_distinct(name => name)
  require every item in items { names.has(key(item)) }
  require every name in names {
    total(name) == items.sum(item => if key(item) == name { amount(item) } else { 0 })
  }

  claim names.sum(total) == items.sum(amount)

  // In a table of names by items, each item's amount appears in just one cell.
  prove every item in items {
    amount(item) == names.sum(name => if key(item) == name { amount(item) } else { 0 })
  } by {
    // The names differ, so only the item's own matches.
    one_match(names, name => name, key(item), amount(item))
  }

  sum_by_rows_or_columns(
    names,
    items,
    (name, item) => if key(item) == name { amount(item) } else { 0 },
    total,
    amount,
  )
}

pub proof fn sum_of_sums(
  names: [Text],
  total: fn(Text) -> Int,
  a: fn(Text) -> Int,
  b: fn(Text) -> Int,
) {
  require every name in names { total(name) == a(name) + b(name) }
  claim names.sum(total) == names.sum(a) + names.sum(b)
}

// A member's place in its group is where a filter puts it.
pub proof fn place_in_filter<T: Exact>(items: [T], i: Int, is_member: fn(T) -> Bool) {
  require 0 <= i < items.size, is_member(items[i])
  claim items.filter(is_member).get(items[..i].count(is_member)) == items[i]

  if i < items.size - 1 { place_in_filter(items[..items.size - 1], i, is_member) }
}

// If two lists agree item by item on what's a member and on its figure, they have the same group,
// and each member has the same place in it.
pub proof fn same_selection<A: Exact, B: Exact, Figure: Exact>(
  first: [A],
  in_first: fn(A) -> Bool,
  of_first: fn(A) -> Figure,
  second: [B],
  in_second: fn(B) -> Bool,
  of_second: fn(B) -> Figure,
) {
  require first.size == second.size
  require every i, item in first {
    in_first(item) == in_second(second[i]) and identical(of_first(item), of_second(second[i]))
  }

  claim identical(first.filter(in_first).map(of_first), second.filter(in_second).map(of_second))
  claim first.count(in_first) == second.count(in_second)
  claim every i in 0..first.size { first[..i].count(in_first) == second[..i].count(in_second) }

  if first.size > 0 {
    last = first.size - 1
    same_selection(first[..last], in_first, of_first, second[..last], in_second, of_second)
  }
}

// If each member has the part for its place in the group, the group's figures are those parts.
pub proof fn parts_are_in_order<T: Exact>(
  items: [T],
  is_member: fn(T) -> Bool,
  figure: fn(T) -> Int,
  parts: [Int],
) {
  require items.count(is_member) <= parts.size
  require every i, item in items {
    if is_member(item) { parts.get(items[..i].count(is_member)) == figure(item) }
  }

  claim items.filter(is_member).map(figure) == parts[..items.count(is_member)]

  if items.size > 0 {
    parts_are_in_order(items[..items.size - 1], is_member, figure, parts)
  }
}

// So the members' figures, by index, add up to those parts.
pub proof fn parts_add_up<T: Exact>(
  items: [T],
  is_member: fn(T) -> Bool,
  figure: fn(Int) -> Int,
  parts: [Int],
) {
  require items.count(is_member) <= parts.size
  require every i, item in items {
    if is_member(item) { parts.get(items[..i].count(is_member)) == figure(i) }
  }

  claim range_list(0, items.size)
      .sum(i => if items.get(i) is some(item) and is_member(item) { figure(i) } else { 0 })
    == parts[..items.count(is_member)].sum()

  indexes = range_list(0, items.size)
  same_selection(
    items,
    is_member,
    _ => 0,
    indexes,
    i => items.get(i) is some(item) and is_member(item),
    _ => 0,
  )
  parts_are_in_order(indexes, i => items.get(i) is some(item) and is_member(item), figure, parts)
  filter_sum(indexes, i => items.get(i) is some(item) and is_member(item), figure)
}
