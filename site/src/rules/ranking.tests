import ./words { known, spell }

// Every pair is impossible except those that are listed.
fn table_with(strains: [(Letter, Letter, Strain)]) -> StrainTable {
  var table = StrainTable { rows: [[100; 26]; 26] }
  for (upright, turned, strain) in strains { table.rows[Int(upright)][Int(turned)] = strain }
  table
}

fn ranked(table: StrainTable, word: Str, vocabulary: Str) -> List<Text> {
  candidates = vocabulary.words().list().map(known)
  rank(table, known(word), candidates).map(found => "{spell(found.partner)} {found.worst}")
}

test "one bad pair loses to three middling ones, though its total is lower" {
  table = table_with([(:a, :x, 0), (:a, :y, 60), (:a, :z, 40)])
  expect ranked(table, "aaa", "xyx zzz") == ["zzz 40", "xyx 60"]
}

test "the first letter is judged against the partner's last" {
  table = table_with([(:a, :y, 10), (:b, :x, 20)])
  expect ranked(table, "ab", "yx xy") == ["xy 20", "yx 100"]
  expect rank(table, known("ab"), [known("xy")])[0].strains == [10, 20]
}

test "a tie goes to the lower total, and then to the alphabet" {
  table = table_with([(:a, :x, 5), (:a, :y, 30), (:a, :b, 30)])
  vocabulary = each("yy yx xy bb", "bb xy yx yy", "yx bb yy xy")
  expect ranked(table, "aa", vocabulary) == ["xy 30", "yx 30", "bb 30", "yy 30"]
}

expect ranked(table_with([]), "abc", "ab abcd").is_empty()
expect ranked(table_with([]), "abc", "").is_empty()
