// Why what's proved of a list of encodings holds of a list of packed sequences.
part of runpack

proof fn encodings_match<T: Packable>(parts: [Packed<T>]) {
  spec encodings = parts.map(each => each.encoding)
  spec before = max(parts.size - 1, 0)
  claim every each in encodings { each.width == T.width }
  claim encoding.all_saved(encodings) == all_saved(parts)
  claim encoding.all_codes(encodings) == all_codes(parts)
  claim encoding.all_saved(encodings[..before]) == all_saved(parts[..before])
  claim encoding.all_codes(encodings[..before]) == all_codes(parts[..before])
}
