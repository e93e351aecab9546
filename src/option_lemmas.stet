// Proves that the right-hand rule and a declination let more be read, but never change what an
// entry means. These are facts about grammar.stet, which the parser is proved to follow.
import ./grammar {
  bearing_at, entry_of, is_true_bearing, lineation_at, lineations_from, past_separator, plane_at,
}
import ./options { Options }
import ./planes { Plane }
import ./tokens { Tokens }

spec fn with_rule(options: Options) -> Options { Options { ..options, right_hand: true } }
spec fn without_rule(options: Options) -> Options { Options { ..options, right_hand: false } }

// An entry that's read both with and without the right-hand rule means the same in both.
pub proof fn rule_changes_no_meaning(input: Tokens, options: Options, continued: Plane?) {
  claim if entry_of(input, without_rule(options), continued) is some(plain)
      and entry_of(input, with_rule(options), continued) is some(ruled) {
    plain == ruled
  }

  // The lineations either continue the plane above, or follow the entry's own.
  rule_keeps_all_lineations(input, options, continued)
  if plane_at(input, without_rule(options)) is some((plane, rest)) {
    rule_keeps_all_lineations(rest, options, plane)
  }
}

// The lineations from here to the end, by induction.
proof fn rule_keeps_all_lineations(input: Tokens, options: Options, plane: Plane?) {
  decreases input.left()
  claim if lineations_from(input, without_rule(options), plane) is some(plain) {
    lineations_from(input, with_rule(options), plane) == plain
  }

  start = if input.current.spells(",") { input.rest() } else { input }
  if lineation_at(start, without_rule(options), plane) is some((_, rest)) {
    rule_keeps_all_lineations(rest, options, plane)
  }
}

pub spec fn without_declination(options: Options) -> Options {
  Options { ..options, declination: none }
}

// Whether any number from here to the end has a T.
pub spec fn has_true_bearing(input: Tokens) -> Bool {
  decreases input.left()

  input.current.kind is not :end and (is_true_bearing(input) or has_true_bearing(input.rest()))
}

// An entry that's read without a declination means the same with one. One that isn't read without
// isn't read with it either, unless it has a T.
pub proof fn declination_changes_no_meaning(input: Tokens, options: Options, continued: Plane?) {
  spec plain = entry_of(input, without_declination(options), continued)
  claim if plain is not none or not has_true_bearing(input) {
    entry_of(input, options, continued) == plain
  }

  declination_keeps_plane(input, options)

  // The lineations either continue the plane above, or follow the entry's own.
  declination_keeps_all_lineations(input, options, continued)
  if plane_at(input, without_declination(options)) is some((plane, rest)) {
    // The prover can find this step by itself, but it's half of the argument.
    declination_keeps_all_lineations(rest, options, plane)
  }
}

// The same of just the plane that starts here. The second claim carries "there's no T" on to the
// tokens after it.
proof fn declination_keeps_plane(input: Tokens, options: Options) {
  spec plain = plane_at(input, without_declination(options))
  claim if plain is not none or not has_true_bearing(input) {
    identical(plane_at(input, options), plain)
  }

  claim if plain is some((_, rest)) and has_true_bearing(rest) { has_true_bearing(input) }

  // Step over the first token or bearing, and then over the slash and the bearing of 45/120.
  later_t_counts_here(input)
  later_t_counts_here(input.rest())
  later_t_counts_here(past_separator(input.rest()))

  // After a strike, step over the separator, the dip and the letters of 030/45SE.
  if bearing_at(input) is some((_, rest)) {
    later_t_counts_here(rest)
    later_t_counts_here(past_separator(rest))
    later_t_counts_here(past_separator(rest).rest())
  }
}

// The same of just the one lineation or rake that starts here.
proof fn declination_keeps_one_lineation(input: Tokens, options: Options, plane: Plane?) {
  spec plain = lineation_at(input, without_declination(options), plane)
  claim if plain is not none or not has_true_bearing(input) {
    identical(lineation_at(input, options, plane), plain)
  }

  claim if plain is some((_, rest)) and has_true_bearing(rest) { has_true_bearing(input) }

  // Step over the word, then a bearing or a rake's angle, and then the letters of R 30NE.
  later_t_counts_here(input)
  later_t_counts_here(input.rest())
  later_t_counts_here(input.rest().rest())

  // After a bearing, step over the separator and the plunge of L 120/45.
  if bearing_at(input.rest()) is some((_, rest)) {
    later_t_counts_here(rest)
    later_t_counts_here(past_separator(rest))
  }
}

// The same of all the lineations from here to the end, by induction.
proof fn declination_keeps_all_lineations(input: Tokens, options: Options, plane: Plane?) {
  decreases input.left()

  spec plain = lineations_from(input, without_declination(options), plane)
  claim if plain is not none or not has_true_bearing(input) {
    lineations_from(input, options, plane) == plain
  }

  start = if input.current.spells(",") { input.rest() } else { input }
  declination_keeps_one_lineation(start, options, plane)
  if lineation_at(start, without_declination(options), plane) is some((_, rest)) {
    declination_keeps_all_lineations(rest, options, plane)
  }
}

// A T on the current token, or anywhere after it or after a bearing here, is among these tokens.
// `has_true_bearing` only looks one token on at a time, so a lemma about a whole measurement calls
// this at each place where a part of it could start.
proof fn later_t_counts_here(input: Tokens) {
  claim if is_true_bearing(input) { has_true_bearing(input) }
  claim if input.current.kind is not :end and has_true_bearing(input.rest()) {
    has_true_bearing(input)
  }

  claim if bearing_at(input) is some((_, rest)) and has_true_bearing(rest) {
    has_true_bearing(input)
  }
}
