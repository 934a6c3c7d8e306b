import server/members
import server/saved_state
import ./state { database }

fn is_one_name_to_members(name: Str, other: Str) -> Bool {
  var tx = saved_state.fake_tx("", Moment.epoch())
  _ = members.add_account(edit tx, name, members.no_password(), database)
  tx.members.by_name(other) is not none
}

test "an old name is matched as a present one is" {
  cased = unicode.case_pairs().map(code => "{Char.of(u32(code)) else panic("not a character")}")
  pairs = cased.chunks(2).map(pair => ("x{pair[0]}", "x{pair[1]}")) + [
    ("ann", " ANN\t"),
    ("zoé", "zoe\u{301}"),
    ("zoé", "zoe"),
    ("groß", "gross"),
    ("ipek", "İpek"),
    ("i\u{307}pek", "I\u{307}pek"),
    ("\u{1f0}", "J\u{30c}"),
    ("a;", "a\u{37e}"),
    ("a`", "a\u{1fef}"),
    ("\u{17f}am", "\u{17f}AM"),
    ("\u{17f}", "\u{212a}"),
    ("é\u{17f}", "E\u{301}\u{17f}"),
    ("é\u{212a}", "É\u{212a}"),
    ("é\u{37e}", "e\u{301}\u{37e}"),
    ("aé\u{1fef}", "Aé\u{1fef}"),
  ]
  for (name, other) in pairs {
    expect (key_of(name) == key_of(other)) == is_one_name_to_members(name, other)
  }
}

// Pieces of names, and of texts that aren't names, each with another that looks like it.
const pieces: List<(Text, Text)> = [
  ("ann", "ANN"),
  ("ext:", "Ext:"),
  ("key:", "KEY:"),
  ("tenant:", "Tenant:"),
  ("visitor:", "VISITOR:"),
  ("é", "E\u{301}"),
  ("\u{390}".repeat(32), "\u{3b9}\u{308}\u{301}".repeat(32)),
  ("a".repeat(64), "A".repeat(64)),
  ("ß", "ss"),
  ("\u{17f}", "\u{1}0"),
  (" ", "\u{a0}"),
  ("", "\u{200b}"),
  ("", "\u{3000}"),
  ("", " \t".repeat(1_000)),
  (".", ":"),
]

type Spellings = List<(u8, Bool)> where 1 <= it.size <= 3

test "whatever text meant an analyst before their rename still does, and no other" (
  drawn: Spellings,
) {
  var name = "", reported = ""
  for (number, is_respelled) in drawn {
    (piece, lookalike) = pieces[number % pieces.size]
    name += piece
    reported += if is_respelled { lookalike } else { piece }
  }

  var tx = saved_state.fake_tx("", Moment.epoch()), state = State {}
  nobody = copy tx.members
  analyst = members.add_account(edit tx, name, members.no_password(), database) catch e {
    expect e.code == "bad_name"
    return
  }

  meant = tx.members.by_name(reported)?.id
  keep_former(edit state, analyst.to_member())
  expect analyst_ever_named(state, nobody, reported) == meant
}

test "an old name is still found under its marked key" {
  var state = State {}
  state.former_names.insert("é\u{1}0", "ann")
  nobody = saved_state.fake_tx("", Moment.epoch()).members
  expect analyst_ever_named(state, nobody, "É\u{17f}") == "ann"
  expect analyst_ever_named(state, nobody, "é\u{1}0") is none
}
