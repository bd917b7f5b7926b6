fn with_fields(fields: Str) -> Placement {
  start = `{"placements": [{"publisher": "Daily", "name": "Side", "width": 300, "height": 250`
  read(start + fields + "}]}")[0]
}

test "what's left out takes its default" {
  expect with_fields("") == Placement { publisher: "Daily", name: "Side", width: 300, height: 250 }
}

test "every limit is read" {
  placement = with_fields(
    `, "densities": [1, 2.625], "max_bytes": 3, "max_requests": 4, "max_folder_bytes": 5`
      + `, "allowed_hosts": ["a.test"], "forbids": ["script", "video"]`
  )
  expect placement.densities == [1, 2.625] and placement.forbids == [:script, :video]
  expect placement.max_bytes == 3 and placement.max_requests == 4
  expect placement.max_folder_bytes == 5 and placement.allowed_hosts == ["a.test"]
}

test "a mistake in the limits is refused" {
  field = each(
    `"max_byte": 1`,
    `"max_bytes": -1`,
    `"densities": []`,
    `"densities": [0]`,
    `"forbids": ["scripts"]`,
    `"allowed_hosts": ["https://a.test"]`,
    `"allowed_hosts": ["*a.test"]`,
    `"allowed_hosts": ["A.test"]`,
    `"free_hosts": ["*a.test"]`,
    `"free_hosts": ["A.test"]`,
    `"free_hosts": "a.test"`,
  )
  expect with_fields(", {field}") fails json.Error { .. }
  expect read(`{"placements": []}`) fails json.Error { .. }
}

fn is_allowed(host: Str) -> Bool {
  with_fields(`, "allowed_hosts": ["a.test", "*.b.test"]`).allows(host)
}

test is_allowed {
  "a.test"           => true
  "x.a.test"         => false
  "a.test.evil.test" => false
  "x.y.b.test"       => true
  "b.test"           => false
  "evilb.test"       => false
}

test "free hosts are matched as allowed ones are, and neither list stands for the other" {
  host = each("a.test", "x.a.test", "a.test.evil.test", "x.y.b.test", "b.test", "evilb.test")
  generous = with_fields(`, "free_hosts": ["a.test", "*.b.test"]`)
  expect generous.is_free(host) == is_allowed(host) and not generous.allows(host)
  expect not with_fields(`, "allowed_hosts": ["a.test", "*.b.test"]`).is_free(host)
}
