// Lemmas for the claims in trace.stet.
part of trace

proof fn clean_keys_agree(steps: [Step], key: Str, start: Value) {
  claim is_tainted(steps, key) or actual(steps, key, start) == in_replay(steps, key, start)
}

proof fn prefix_selects(all: [sorted.Entry<Text, Taint>], prefix: Str) {
  claim every entry in sorted.entries_with_prefix(all, prefix) {
    all.has(entry) and entry.key.starts_with(prefix)
  }

  claim every entry in all {
    if entry.key.starts_with(prefix) { sorted.entries_with_prefix(all, prefix).has(entry) }
  }

  if all.size > 0 { prefix_selects(all[1..], prefix) }
}
