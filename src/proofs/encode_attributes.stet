// Why sorting attributes by their codes puts them in the order that wire.attributes has.
part of encode_attributes

proof fn sorts_by_code(all: [Opaque], unsorted: [Opaque]) {
  require is_permutation(all, unsorted), all.sorted((a, b) => a.code < b.code)
  require unsorted.all_distinct(each => each.code)
  claim all.all_distinct(each => each.code)
  claim all.flat_map(wire.unnamed)
    == range_list(0, 256).flat_map(code => wire.with_code(unsorted, code))

  prove every code in 0..256 { wire.with_code(all, code) == wire.with_code(unsorted, code) } by {
    order_is_free(all, unsorted, code)
  }

  joins_by_code(all, 256)
}

proof fn codes_differ(known: [Opaque], others: Others) {
  require known.all_distinct(each => each.code)
  require every each in known { Known.with_code(each.code) is not none }
  claim (known + others.items).all_distinct(each => each.code)
}

proof fn order_is_free(a: [Opaque], b: [Opaque], code: Int) {
  require is_permutation(a, b), b.all_distinct(each => each.code)
  claim wire.with_code(a, code) == wire.with_code(b, code)

  permutation_filter(a, b, each => each.code == code)
  at_most_one(b, code)
}

proof fn at_most_one(all: [Opaque], code: Int) {
  require all.all_distinct(each => each.code)
  claim all.filter(each => each.code == code).size <= 1
}

proof fn splits_at_code(all: [Opaque], code: Int) {
  require all.sorted((a, b) => a.code < b.code)
  claim all.filter(each => each.code < code + 1)
    == all.filter(each => each.code < code) + all.filter(each => each.code == code)
}

proof fn joins_by_code(all: [Opaque], end: Int) {
  require all.sorted((a, b) => a.code < b.code), end >= 0
  claim all.filter(each => each.code < end).flat_map(wire.unnamed)
    == range_list(0, end).flat_map(code => wire.with_code(all, code))

  if end > 0 {
    joins_by_code(all, end - 1)
    splits_at_code(all, end - 1)
  }
}
