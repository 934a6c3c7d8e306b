import server/members
import server/saved_state
import ./state { database }

fn is_one_name_to_members(name: Str, other: Str) -> Bool {
  var tx = saved_state.fake_tx("", Moment.epoch())
  _ = members.add_account(edit tx, name, members.no_password(), database)
  tx.members.by_name(other) is not none
}

test "an old name is matched as a present one is" {
  cased = unicode.case_pairs().map(code => "{Char.of(u32(code)) else panic("not a character")}")
  pairs = cased.chunks(2).map(pair => ("x{pair[0]}", "x{pair[1]}")) + [
    ("ann", " ANN\t"),
    ("zoé", "zoe\u{301}"),
    ("zoé", "zoe"),
    ("groß", "gross"),
    ("ipek", "İpek"),
    ("i\u{307}pek", "I\u{307}pek"),
    ("\u{1f0}", "J\u{30c}"),
    ("a;", "a\u{37e}"),
    ("a`", "a\u{1fef}"),
    ("\u{17f}am", "\u{17f}AM"),
    ("\u{17f}", "\u{212a}"),
  ]
  for (name, other) in pairs {
    expect (key_of(name) == key_of(other)) == is_one_name_to_members(name, other)
  }
}
