const sample = "cluster,width\nspace,250\nল,600\nক্ষ্মী,1100\nম\u{9c7}\u{9be},1200\n"

test "text is measured a cluster at a time, however it was typed" {
  measured = Widths.parse(sample).measure(" লক্ষ্মী   ম\u{9cb}")
  expect measured.map(cluster => Int(cluster.width)) == [600, 1100, 250, 1200]
  expect spelling(measured) == "লক্ষ্মী ম\u{9cb}"
  expect total_width(measured) == 3150
}

test "every missing cluster is named once" {
  expect Widths.parse(sample).measure("ল্ল x ল্ল") fails Unmeasured { clusters: ["ল্ল", "x"] }
  expect "{Unmeasured { clusters: ["কি"] }}" == "widths.csv has no width for কি (U+0995 U+09BF)"
}

test "a faulty table is refused" {
  row = each("ab,500", ",500", "ল,601", "ম\u{9cb},1200", "a,-1", "a,10001", "a,wide", "a")
  expect Widths.parse("{sample}{row}\n") fails Problem { .. }
}
