// These tests run the real main on a simulated machine.
import server/scenarios { CommandResult, run_command, write_file }

const limits = `
  {"placements": [
    {"publisher": "Daily", "name": "Side", "width": 300, "height": 250,
     "densities": [2, 1], "max_bytes": 1200},
    {"publisher": "Weekly", "name": "Box", "width": 300, "height": 250,
     "densities": [1], "max_requests": 2}
  ]}
  `

fn with_banner(page: Str, scene: fn()) {
  scenarios.run(main, autostart: false, () => {
    write_file("limits.json", limits)
    write_file("ad/index.html", page.pad_end(1000))
    write_file("ad/img/a.png", "a".repeat(100))
    write_file("ad/img/b.png", "b".repeat(400))
    write_file("ad/notes.txt", "n")
    scene()
  })
}

test "the report has the placements, what loads, what's unused and the savings" with scenarios {
  with_banner(`<img src=img/a.png srcset="img/b.png 2x">`, () => {
    expected = """
      Banner
        index.html: no declared size, 4 files, 1,501 bytes

      Placements
        Publisher  Placement  Size     Bytes  Limit  Requests  Limit  Verdict
        Daily      Side       300x250  1,400  1,200         2      -  refused
        Weekly     Box        300x250  1,100      -         2      2  eligible

      Why it's refused
        Daily  Side  200 bytes too heavy at 2x

      What loads at 300x250
        File            1x     2x
        img/a.png      100      -
        img/b.png        -    400
        index.html   1,000  1,000
        Total bytes  1,100  1,400
        Requests         2      2

      Unused files
        notes.txt  1 byte

      Largest savings
        300 bytes  off the load    give 2x screens the files for 1x
           1 byte  off the folder  remove the unused files
      """
    expect run_command("ad --limits limits.json") == CommandResult { stdout: expected + "\n" }
  })
}

test "a banner with a script is marked, and exits with 3" with scenarios {
  with_banner(`<body onclick="go()">`, () => {
    run = run_command("ad -l limits.json")
    expect run.exit_code == 3 and not run.stdout.contains("eligible")
    expect run.stdout.contains("Only partly checked\n  index.html has a script, which wasn't run\n")
    expect run.stdout.contains("Unused files, if nothing unchecked needs them")
    expect run.stdout.contains("remove the unused files, if nothing unchecked needs them")
  })
}

test "a banner that's refused everywhere exits with 1, and is still marked" with scenarios {
  with_banner(`<script src=//a.test/a.js></script><img src="../limits.json">`, () => {
    run = run_command("ad -l limits.json")
    expect run.exit_code == 1 and run.stdout.contains("Only partly checked")
    expect run.stdout.contains("index.html refers to ../limits.json, which leaves the folder")
    expect run.stdout.contains("Weekly  Box   a.test isn't an allowed host")
  })
}

test "a banner can't put its own lines or escape codes in the report" with scenarios {
  with_banner(`<img src="x%0AWeekly%1b[2J.png">`, () => {
    expect run_command("ad -l limits.json").stdout.contains("x\u{fffd}Weekly\u{fffd}[2J.png")
  })
}

test "another page can be the first" with scenarios {
  with_banner("", () => {
    write_file("ad/img/ad.html", "<img src=a.png>")
    run = run_command("ad -l limits.json --page img/ad.html")
    expect run.exit_code == 0 and run.stdout.contains("Total bytes  115  115")
  })
}

fn error_from(arguments: Str) -> Text {
  run = run_command(arguments)
  expect run.exit_code == 2 and run.stdout == ""
  run.stderr
}

test "what can't be inspected exits with 2" with scenarios {
  with_banner("", () => {
    write_file("bad.json", `{"placements": []}`)
    expect error_from("gone -l limits.json") == "banner-inspector: gone: no such file or folder\n"
    expect error_from("ad -l bad.json").contains("needs at least one placement")
    expect error_from("ad/img -l limits.json").contains("index.html: the folder has no such page")
    expect error_from("ad -l limits.json --page ../x.html").contains("inside the banner's folder")
  })
}
