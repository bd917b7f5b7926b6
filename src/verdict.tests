import ./samples { banner_of }

const open_slot = Placement { publisher: "Daily", name: "Side", width: 300, height: 250 }

// The page is padded to 1,000 bytes, and the folder has 1,300.
fn verdict_on(source: Str, placement: Placement) -> Verdict {
  sample = banner_of([("index.html", source.pad_end(1000))], [("a", 100), ("b", 200)])
  inspect(sample, [placement]).verdicts[0]
}

const sharp = `<img src=a srcset="b 2x">`

test "a limit can be reached, but not passed, on each screen" {
  expect verdict_on(sharp, Placement { ..open_slot, max_bytes: 1200, max_requests: 2 }) == :eligible
  expect verdict_on(sharp, Placement { ..open_slot, max_bytes: 1199 })
    == :refused([:too_heavy(2, 1200, 1199), :too_heavy(3, 1200, 1199)])
  expect verdict_on(sharp, Placement { ..open_slot, max_bytes: 1100, densities: [1] }) == :eligible
  expect verdict_on(sharp, Placement { ..open_slot, max_requests: 1, densities: [1] })
    == :refused([:too_many_requests(1, 2, 1)])
}

test "unused files count only toward the folder's limit" {
  expect verdict_on("", Placement { ..open_slot, max_bytes: 1000, max_folder_bytes: 1300 })
    == :eligible
  expect verdict_on("", Placement { ..open_slot, max_folder_bytes: 1299 })
    == :refused([:folder_too_heavy(1300, 1299)])
}

test "a declared size has to match, and any other banner is traced at each placement's size" {
  expect verdict_on(`<meta name=ad.size content="width=300,height=250">`, open_slot) == :eligible
  expect verdict_on(`<meta name=ad.size content="width=300,height=50">`, open_slot)
    == :refused([:wrong_size(Dimensions { width: 300, height: 50 })])

  fluid = `<img srcset="a 300w, b 728w">`
  narrow = Placement { ..open_slot, densities: [1], max_bytes: 1100 }
  expect verdict_on(fluid, narrow) == :eligible
  expect verdict_on(fluid, Placement { ..narrow, width: 728 })
    == :refused([:too_heavy(1, 1200, 1100)])
}

test "a script makes a pass partial, and doesn't excuse a broken limit" {
  script = "<script>go()</script>"
  expect verdict_on(script, open_slot) == :partly_checked
  expect verdict_on(script, Placement { ..open_slot, forbids: [:script] })
    == :refused([:forbidden(:script)])
  expect verdict_on(script, Placement { ..open_slot, max_bytes: 999 }) is :refused(_)
}

test "an outside host has to be allowed, even for an alternative that no screen takes" {
  source = `<img src=a srcset="//cdn.test/a 3x">`
  expect verdict_on(source, Placement { ..open_slot, densities: [1] })
    == :refused([:host_not_allowed("cdn.test")])
  expect verdict_on(source, Placement { ..open_slot, allowed_hosts: ["cdn.test"] })
    == :partly_checked
}

test "a broken reference is refused everywhere" {
  expect verdict_on(each("<img src=gone>", "<img src=../a>"), open_slot)
    == :refused([:broken_references])
}
