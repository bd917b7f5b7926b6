fn with_entries(entries: Str) -> Weights { read(`{"addresses": [` + entries + "]}") }

test "an address is listed as the report writes it" {
  weights = with_entries(`
    {"address": "HTTPS://A.test:443/css?f=X#top", "bytes": 9, "loads": ["http://B.test:80"]},
    {"address": "https://a.test/css?f=x", "bytes": 0},
    {"address": "http://b.test/", "bytes": 7, "loads": []}
    `)
  loaded = Outside { host: "b.test", address: "http://b.test/" }
  expect weights.keys() == ["https://a.test/css?f=X", "https://a.test/css?f=x", "http://b.test/"]
  expect weights.values()
    == [Weight { bytes: 9, loads: [loaded] }, Weight { bytes: 0 }, Weight { bytes: 7 }]
  expect with_entries("").is_empty()
}

test "a mistake in the weights is refused" {
  entries = each(
    `{"address": "https://a.test/"}`,
    `{"bytes": 1}`,
    `{"address": "https://a.test/", "bytes": 1, "load": []}`,
    `{"address": "https://a.test/", "bytes": -1}`,
    `{"address": "https://a.test/", "bytes": 1.5}`,
    `{"address": "https://a.test/", "bytes": "1"}`,
    `{"address": "https://a.test/", "bytes": 1}, {"address": "https://A.test#b", "bytes": 1}`,
    `{"address": "https://a.test/", "bytes": 1, "loads": ["https://a.test/?b"]}`,
    `{"address": "https://a.test/", "bytes": 1, "loads": ["//a.test/"]}`,
  )
  expect with_entries(entries) fails Invalid { .. }
}

test "a weights file of another shape is refused" {
  expect read(each("", "[]", `{}`, `{"addresses": [], "more": 1}`)) fails Invalid { .. }
}

test "an address has to be http or https" {
  written = each("", "a.png", "//a.test/a", "ftp://a.test/a", "data:,", "https://")
  expect with_entries("\{\"address\": \"{written}\", \"bytes\": 1}") fails Invalid { .. }
}

test "weights that would overflow a total are refused" {
  entries = List.filled_by(128, n => "\{\"address\": \"https://a.test/{n}\", \"bytes\": {1 << 56}}")
  expect with_entries(entries[0]).size == 1
  expect with_entries(entries.join(",")) fails Invalid {
    reason: "its bytes are too many to add up",
  }
}
