// Lemmas for the claims in trace.stet.
part of trace

proof fn clean_keys_agree(steps: [Step], key: Str, start: Value) {
  claim is_tainted(steps, key) or actual(steps, key, start) == in_replay(steps, key, start)
}
