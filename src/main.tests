// These tests run the real main on a simulated machine.
import server/scenarios { CommandResult }
import ./command { inspected }

// The limits file for one placement, which has these fields.
fn sidebar(fields: Str) -> Text {
  `{"placements": [{"publisher": "Daily Post", "name": "Sidebar", "width": 300, "height": 250, `
    + "\"densities\": [1, 2], {fields}}]}"
}

fn at_most(max_bytes: Int) -> Text { sidebar("\"max_bytes\": {max_bytes}") }

// The limits file for placements that are called 0, 1 and so on, and have these fields.
fn numbered(fields: [Text]) -> Text {
  start = `{"publisher": "Daily", "width": 300, "height": 250, "name": `
  placements = List.filled_by(fields.size, at => "{start}\"{at}\", {fields[at]}}")
  `{"placements": [` + placements.join(",") + "]}"
}

// The weights file that has these entries.
fn listing(entries: Str) -> Text { `{"addresses": [` + entries + "]}" }

const two_placements = `
  {"placements": [
    {"publisher": "Daily", "name": "Side", "width": 300, "height": 250,
     "densities": [2, 1], "max_bytes": 1200},
    {"publisher": "Weekly", "name": "Box", "width": 300, "height": 250,
     "densities": [1], "max_requests": 2}
  ]}
  `

const sample_sizes: List<(Str, Size)> = [("img/a.png", 100), ("img/b.png", 400), ("notes.txt", 1)]

// Inspects a page that's padded to 1,000 bytes, beside the sample files.
fn with_page(
  page: Str,
  arguments: Str = "ad -l limits.json",
  weights: Str? = none,
) -> CommandResult {
  inspected([("index.html", page.pad_end(1000))], sample_sizes, two_placements, weights, arguments)
}

test "the report has the placements, what loads, what's unused and the savings" with scenarios {
  expected = """
    Banner
      index.html: no declared size, 4 files, 1,501 bytes

    Placements
      Publisher  Placement  Size     Bytes  Limit  Requests  Limit  Verdict
      Daily      Side       300x250  1,400  1,200         2      -  refused
      Weekly     Box        300x250  1,100      -         2      2  eligible

    Why it's refused
      Daily  Side  200 bytes too heavy at 2x

    What loads at 300x250
      File            1x     2x
      img/a.png      100      -
      img/b.png        -    400
      index.html   1,000  1,000
      Total bytes  1,100  1,400
      Requests         2      2

    Unused files
      notes.txt  1 byte

    Largest savings
      300 bytes  off the load    give 2x screens the files for 1x
         1 byte  off the folder  remove the unused files
    """
  expect with_page(`<img src=img/a.png srcset="img/b.png 2x">`)
    == CommandResult { stdout: expected + "\n" }
}

test "a banner with a script is marked, and exits with 3" with scenarios {
  run = with_page(`<body onclick="go()">`)
  expect run.exit_code == 3 and not run.stdout.contains("eligible")
  expect run.stdout.contains("Only partly checked\n  index.html has a script, which wasn't run\n")
  expect run.stdout.contains("Unused files, if nothing unchecked needs them")
  expect run.stdout.contains("remove the unused files, if nothing unchecked needs them")
}

test "a banner that's refused everywhere exits with 1, and is still marked" with scenarios {
  run = with_page(`<script src=//a.test/a.js></script><img src="../limits.json">`)
  expect run.exit_code == 1 and run.stdout.contains("Only partly checked")
  expect run.stdout.contains("index.html refers to ../limits.json, which leaves the folder")
  expect run.stdout.contains("Weekly  Box   a.test isn't an allowed host")
}

test "a banner can't put its own lines or escape codes in the report" with scenarios {
  expect with_page(`<img src="x%0AWeekly%1b[2J.png">`).stdout
    .contains("x\u{fffd}Weekly\u{fffd}[2J.png")
}

test "another page can be the first" with scenarios {
  texts: List<(Str, Str)> = [("index.html", ""), ("img/ad.html", "<img src=a.png>")]
  arguments = "ad -l limits.json --page img/ad.html"
  run = inspected(texts, sample_sizes, two_placements, arguments: arguments)
  expect run.exit_code == 0 and run.stdout.contains("Total bytes  115  115")
}

fn error_from(run: CommandResult) -> Text {
  expect run.exit_code == 2 and run.stdout == ""
  run.stderr
}

test "what can't be inspected exits with 2" with scenarios {
  expect error_from(with_page("", "gone -l limits.json"))
    == "banner-inspector: gone: no such file or folder\n"
  expect error_from(inspected([("index.html", "")], [], `{"placements": []}`))
    .contains("needs at least one placement")
  expect error_from(with_page("", "ad/img -l limits.json"))
    .contains("index.html: the folder has no such page")
  expect error_from(with_page("", "ad -l limits.json --page ../x.html"))
    .contains("inside the banner's folder")
}

// Returns the rows of the report's section that has this title, with single spaces.
fn rows_of(run: CommandResult, title: Str) -> Text {
  section =
    run.stdout.split_text("\n\n").first_where(each => each.starts_with(title)) else return ""
  section.lines()[1..].map(line => line.words().list().join(" ")).join(", ")
}

fn pictures_in(run: CommandResult) -> Text {
  rows_of(run, "What loads").split_text(", ").filter(row => row.contains(".png")).join(", ")
}

test "a picture isn't charged along with its replacement" with scenarios {
  page = `
    <!DOCTYPE html>
    <style>
    .hero { background: url(a.png) }
    @media (min-resolution: 2dppx) { div.hero { background: url(b.png) } }
    </style>
    <div class=hero></div>
    `
  run = inspected([("index.html", page)], [("a.png", 100), ("b.png", 300)], at_most(459))
  expect pictures_in(run) == "a.png 100 -, b.png - 300" and run.exit_code == 0
}

test "importance wins, then a style attribute, then specificity, then order" with scenarios {
  page = `
    <!DOCTYPE html>
    <style>
    .one { background: url(a.png) }
    .two { background: url(c.png) !important }
    #three { background: url(e.png) }
    @media (min-resolution: 2dppx) { div.three.big { background-image: url(f.png) } }
    .four { background: url(g.png) }
    .plain { background: none }
    </style>
    <div class=one style="background: url(b.png)"></div>
    <div class=two style="background: url(d.png)"></div>
    <div id=three class="three big"></div>
    <div class="plain four"></div>
    `
  sizes: List<(Str, Size)> = [
    ("a.png", 110),
    ("b.png", 20),
    ("c.png", 30),
    ("d.png", 140),
    ("e.png", 50),
    ("f.png", 160),
    ("g.png", 170),
  ]
  run = inspected([("index.html", page)], sizes, at_most(560))
  expect pictures_in(run) == "b.png 20 20, c.png 30 30, e.png 50 50" and run.exit_code == 0
  expect rows_of(run, "Unused files") == ""
}

test "a picture that wins on any element is charged, and so is one for :hover" with scenarios {
  page = `
    <!DOCTYPE html>
    <style>
    .tile { background: url(a.png) }
    .tile::before { content: ""; background: url(c.png) }
    .tile:hover { background: url(d.png) }
    @media (min-resolution: 2dppx) {
      .row > .tile { background: url(b.png) }
      .row .tile::before { background: url(e.png) }
    }
    </style>
    <div class=row><div class=tile></div><div><div class=tile></div></div></div>
    `
  sizes: List<(Str, Size)> = [
    ("a.png", 100),
    ("b.png", 200),
    ("c.png", 30),
    ("d.png", 40),
    ("e.png", 60),
  ]
  run = inspected([("index.html", page)], sizes, at_most(759))
  expect pictures_in(run) == "a.png 100 100, b.png - 200, c.png 30 -, d.png 40 40, e.png - 60"
  expect rows_of(run, "Why") == "Daily Post Sidebar 1 byte too heavy at 2x" and run.exit_code == 1
}

test "a rule that matches nothing is charged only if a script may use it" with scenarios {
  page = `
    <!DOCTYPE html>
    <link rel=stylesheet href=css/s.css>
    <div id=banner class=mpu><div class=bg></div></div>
    `
  css = `
    body { background: url(../paper.png) }
    .mpu .bg { background: url(../mpu.png) }
    .leader .bg, .sky .bg { background: url(../wide.png) }
    @media (min-resolution: 2dppx) { #banner.mpu > .bg { background-image: url(../mpu-2x.png) } }
    `
  sizes: List<(Str, Size)> = [
    ("paper.png", 25),
    ("mpu.png", 100),
    ("mpu-2x.png", 250),
    ("wide.png", 150),
    ("old.png", 45),
  ]
  shown = "mpu-2x.png - 250, mpu.png 100 -, paper.png 25 25"
  plain = inspected([("index.html", page), ("css/s.css", css)], sizes, at_most(607))
  expect pictures_in(plain) == shown and plain.exit_code == 0
  expect rows_of(plain, "Unused files") == "old.png 45 bytes"

  with_script = page + `<script>var clickTag = "";</script>`
  scripted = inspected([("index.html", with_script), ("css/s.css", css)], sizes, at_most(800))
  expect pictures_in(scripted) == "{shown}, wide.png 150 150" and scripted.exit_code == 3
}

test "where dark mode decides the winner, the heavier is charged" with scenarios {
  page = `
    <!DOCTYPE html>
    <style>
    .logo { background: url(light.png) }
    @media (prefers-color-scheme: dark) { #ad .logo { background: url(dark.png) } }
    </style>
    <div id=ad><div class=logo></div><div class=logo></div></div>
    `
  run = inspected([("index.html", page)], [("light.png", 200), ("dark.png", 120)], at_most(411))
  expect pictures_in(run) == "light.png 200 200" and run.exit_code == 0
}

test "a variable that's used in another folder leaves a banner partly checked" with scenarios {
  page = `<link rel=stylesheet href=css/s.css><div class=hero style="--hero: url(../a.png)"></div>`
  css = `.hero { background: var(--hero) }`
  run = inspected([("index.html", page), ("css/s.css", css)], [("a.png", 100)], at_most(500))
  expect pictures_in(run) == "a.png 100 100" and run.exit_code == 3
  expect rows_of(run, "Only partly checked")
    == "css/s.css has a picture that depends on a variable or a function, which wasn't followed"
}

test "a name with a percent sign is one file, however it's written" with scenarios {
  page = `
    <img src="50%%20off.png"><img src="50% off.png"><img src="50%25%20off.png">
    <img src="now%2070%.png">
    `
  run = inspected([("index.html", page)], [("50% off.png", 100), ("now 70%.png", 60)], at_most(500))
  expect pictures_in(run) == "50% off.png 100 100, now 70%.png 60 60" and run.exit_code == 0
}

test "a listed address counts in the load and the savings, but not in the folder" with scenarios {
  entry = `{"address": "https://a.test/2.png", "bytes": 250}`
  run = with_page(`<img src=//a.test/1.png srcset="//a.test/2.png 2x">`, weights: listing(entry))
  expect rows_of(run, "Banner").ends_with("4 files, 1,501 bytes")
  expect rows_of(run, "Only partly checked")
    == "index.html refers to https://a.test/2.png, which was weighed but not fetched, "
      + "index.html refers to https://a.test/1.png, which wasn't fetched or weighed"
  expect pictures_in(run) == "https://a.test/1.png ? -, https://a.test/2.png - 250"
  expect rows_of(run, "Why").contains("Daily Side 50 bytes too heavy at 2x")
  expect rows_of(run, "Largest")
    .ends_with("250 bytes off the load give 2x screens the files for 1x")
}

test "weights that can't be used exit with 2, and their file is named" with scenarios {
  twice = `
    {"addresses": [{"address": "https://libs.example/player.js", "bytes": 25000},
                   {"address": "https://LIBS.example:443/player.js", "bytes": 26000}]}
    `
  page = "<!doctype html><p>Sale</p>"
  expect error_from(with_page(page, "ad -l limits.json --weights weights.json"))
    == "banner-inspector: weights.json: no such file or folder\n"
  expect error_from(with_page(page, weights: twice))
    == "banner-inspector: weights.json: https://libs.example/player.js is listed twice\n"
  expect error_from(with_page(page, weights: "[")).starts_with("banner-inspector: weights.json: ")
}

test "an address is charged with all that it loads, even in a cycle" with scenarios {
  page = `<!doctype html><link rel="stylesheet" href="https://fonts.example/css?family=Inter">`
    + `<link rel="stylesheet" href="https://fonts.example/css?family=Lato">`
  entries = `
    {"address": "https://FONTS.example:443/css?family=Inter#top", "bytes": 900,
     "loads": ["https://files.example/more.css", "https://files.example/inter.woff2"]},
    {"address": "https://files.example/more.css", "bytes": 100,
     "loads": ["https://files.example/inter.woff2", "https://fonts.example/css?family=Inter"]},
    {"address": "https://files.example/inter.woff2", "bytes": 21000},
    {"address": "https://other.example/lib.js", "bytes": 70000}
    `
  fields = `
    "max_bytes": 22000, "allowed_hosts": ["fonts.example", "files.example"],
    "max_folder_bytes": 500, "forbids": ["script"]
    `
  run = inspected([("index.html", page)], [], sidebar(fields), listing(entries))
  expect rows_of(run, "What loads")
    .ends_with("Lato ? ?, index.html 152 152, Total bytes 22,152 22,152, Requests 5 5")
  expect rows_of(run, "Why")
    == "Daily Post Sidebar 152 bytes too heavy at 1x, Daily Post Sidebar 152 bytes too heavy at 2x"
  expect not rows_of(run, "Only partly checked").contains("files.example") and run.exit_code == 1
}

test "what a lighter alternative loads is charged beside the heavier one" with scenarios {
  source = `<picture><source media="(prefers-color-scheme: dark)" srcset="https://cdn.example/`
  page = "<!doctype html>{source}"
    + `dark.png"><img src="light.png"></picture>`
    + source
    + `badge.png"><img src="badge.png"></picture>`
  entries = `
    {"address": "https://cdn.example/dark.png", "bytes": 600},
    {"address": "https://cdn.example/badge.png", "bytes": 10,
     "loads": ["https://cdn.example/moved/badge.png"]},
    {"address": "https://cdn.example/moved/badge.png", "bytes": 70}
    `
  fields = `"max_bytes": 1022, "allowed_hosts": ["cdn.example"]`
  run = inspected(
    [("index.html", page)],
    [("light.png", 500), ("badge.png", 90)],
    sidebar(fields),
    listing(entries),
  )
  expect pictures_in(run)
    == "badge.png 90 90, https://cdn.example/dark.png 600 600, https://cdn.example/moved/badge.png 70 70"
  expect run.exit_code == 3
}

test "the files that a script names are charged, and its other strings are ignored" with scenarios {
  page = `<!doctype html><img src="img/one.png"><script src="js/main.js"></script>`
  source = `
    // Don't use 'img/old.png' any more.
    var clickTag = "https://shop.example/sale", frames = ['./img/one.png', "img\/two.png?v=2", ~img/three.png~];
    /* "img/old.png" */
    var others = ['img/gone.png', '../limits.json', 'see img/old.png', 'img/' + 'old.png', 'img/two.png'];
    `.replace("~", "`")
  sizes: List<(Str, Size)> = [
    ("img/one.png", 100),
    ("img/two.png", 200),
    ("img/three.png", 300),
    ("img/old.png", 400),
    ("js/img/two.png", 50),
  ]
  run = inspected([("index.html", page), ("js/main.js", source)], sizes, at_most(1000))
  expect pictures_in(run) == "img/one.png 100 100, img/three.png 300 300, img/two.png 200 200"
  expect rows_of(run, "Unused") == "img/old.png 400 bytes, js/img/two.png 50 bytes"
  expect run.exit_code == 3
}

test "what's named in attributes is charged and judged, and adds no gap" with scenarios {
  page = `<!doctype html><body onload="addScript('https://libs.example/player.js')">`
    + `<a href="javascript:play('clip.mp4')">Play</a></body>`
  entries = `
    {"address": "https://libs.example/player.js", "bytes": 25000,
     "loads": ["https://files.example/icons.woff2"]},
    {"address": "https://files.example/icons.woff2", "bytes": 4000}
    `
  fields = `"allowed_hosts": ["libs.example"], "forbids": ["font", "video", "audio"]`
  run = inspected([("index.html", page)], [("clip.mp4", 600)], sidebar(fields), listing(entries))
  expect rows_of(run, "Only partly checked") == "index.html has a script, which wasn't run"
  expect rows_of(run, "What loads").ends_with("Total bytes 29,727 29,727, Requests 4 4")
  expect rows_of(run, "Why").replace("Daily Post Sidebar ", "")
    == "it doesn't accept fonts, it doesn't accept video, files.example isn't an allowed host"
}

test "a script that can't run names nothing" with scenarios {
  texts: List<(Str, Str)> = [
    (
      "index.html",
      `<img src="logo.svg"><script type="application/json">{"picture": "a.png"}</script>`,
    ),
    ("logo.svg", `<svg xmlns="http://www.w3.org/2000/svg"><script>show("b.png")</script></svg>`),
    ("spare.js", `show("c.png");`),
  ]
  run = inspected(texts, [("a.png", 100), ("b.png", 200), ("c.png", 300)], at_most(1000))
  expect pictures_in(run) == "" and run.exit_code == 0
  expect rows_of(run, "Unused")
    == "c.png 300 bytes, b.png 200 bytes, a.png 100 bytes, spare.js 14 bytes"
}

test "a screen takes one of the named densities, and tags decide for their own" with scenarios {
  page = `
    <!doctype html><img src="logo.png" srcset="logo-big.png 2x"><script>
    new Image().src = devicePixelRatio > 1 ? "bg@2x.jpg" : "bg.jpg";
    var logos = ["logo.png", "logo-big.png"];
    </script>
    `
  sizes: List<(Str, Size)> = [
    ("logo.png", 50),
    ("logo-big.png", 120),
    ("bg.jpg", 300),
    ("bg@2x.jpg", 800),
  ]
  run = inspected([("index.html", page)], sizes, at_most(1000))
  expect rows_of(run, "What loads").contains("bg.jpg 300 -, bg@2x.jpg - 800")
  expect pictures_in(run) == "logo-big.png - 120, logo.png 50 -" and run.exit_code == 1
  expect rows_of(run, "Largest") == "570 bytes off the load give 2x screens the files for 1x"
}

test "named scripts and sheets are followed, and a named page is a link" with scenarios {
  texts: List<(Str, Str)> = [
    (
      "index.html",
      `<!doctype html><style>.hero { background: url(first.png) }</style><div class="hero"></div><script>import("./js/a.js")</script>`,
    ),
    ("js/a.js", `import "./b.js"; addSheet("css/late.css");`),
    ("js/b.js", `import "./a.js"; show("end.png"); onTerms(() => open("terms.html"));`),
    (
      "css/late.css",
      `.hero { background: url(../late.png) } @media (min-resolution: 2dppx) { .hero { background: url(../sharp.png) } }`,
    ),
    ("terms.html", `<img src="seal.png">`),
  ]
  sizes: List<(Str, Size)> = [
    ("first.png", 60),
    ("late.png", 200),
    ("sharp.png", 500),
    ("end.png", 90),
    ("seal.png", 70),
  ]
  run = inspected(texts, sizes, at_most(2000), listing(""))
  expect pictures_in(run) == "end.png 90 90, first.png 60 60, late.png 200 -, sharp.png - 500"
  expect rows_of(run, "What loads").ends_with("Total bytes 699 999, Requests 7 7")
  expect rows_of(run, "Unused") == "" and run.exit_code == 3
}

test "a mistake in the free hosts exits with 2, and its place is named" with scenarios {
  limits = sidebar(`"max_bytes": 1000, "free_hosts": ["https://libs.example"]`)
  expect error_from(inspected([("index.html", "<p>Sale</p>")], [], limits))
    .contains("free_hosts[0]")
}

fn bytes_column(run: CommandResult) -> Text {
  rows = rows_of(run, "Placements")
  rows.split_text(", ").list()[1..].map(row => row.words().list()[3]).join(" ")
}

const tween = `<script src="https://libs.example/tween.js"></script>`
const tween_entry = `{"address": "https://libs.example/tween.js", "bytes": 70000}`
const allows_libs = `"allowed_hosts": ["libs.example"], `
const frees_libs = `"free_hosts": ["libs.example"], `

test "a free library is left out for its placement alone" with scenarios {
  fields = [
    allows_libs + frees_libs + `"densities": [1], "max_bytes": 1000`,
    allows_libs + `"densities": [1], "max_bytes": 1000`,
    allows_libs + `"densities": [1], "max_bytes": 70500, "free_hosts": []`,
  ]
  run = inspected(
    [("index.html", "{tween}<img src=a.png>".pad_end(100))],
    [("a.png", 400)],
    numbered(fields),
    listing(tween_entry),
  )
  expect bytes_column(run) == "500 70,500 70,500" and run.exit_code == 3
  expect rows_of(run, "Why") == "Daily 1 69,500 bytes too heavy at 1x"
  expect rows_of(run, "What loads").ends_with("Total bytes 70,500, Requests 3")
}

test "each screen is too heavy by what counts on it" with scenarios {
  page = (tween + `<img src="a.png" srcset="a@2x.png 2x">`).pad_end(100)
  fields = ["600", "599"].map(
    limit => allows_libs + frees_libs + `"densities": [1, 2], "max_bytes": ` + limit
  )
  run = inspected(
    [("index.html", page)],
    [("a.png", 200), ("a@2x.png", 500)],
    numbered(fields),
    listing(tween_entry),
  )
  expect bytes_column(run) == "600 600" and run.exit_code == 3
  expect rows_of(run, "Why") == "Daily 1 1 byte too heavy at 2x"
}

fn freeing(lists: [Str], max_bytes: Int) -> List<Text> {
  start = `"densities": [1], "allowed_hosts": ["*.example"], "max_bytes": `
  lists.map(hosts => "{start}{max_bytes}, \"free_hosts\": [{hosts}]")
}

test "a free host is a whole name, or all that's below one" with scenarios {
  page = `<img src="https://cdn.example/a.png"><img src="https://EU.cdn.example/b.png">`
    + `<img src="https://mycdn.example/c.png">`
  entries = `
    {"address": "https://cdn.example/a.png", "bytes": 1000},
    {"address": "https://eu.cdn.example/b.png", "bytes": 2000},
    {"address": "https://mycdn.example/c.png", "bytes": 4000}
    `
  fields = freeing([`"*.cdn.example"`, `"cdn.example"`, `"*.example", "cdn.example"`], 6000)
  run = inspected([("index.html", page.pad_end(150))], [], numbered(fields), listing(entries))
  expect bytes_column(run) == "5,150 6,150 150" and run.exit_code == 3
  expect rows_of(run, "Why") == "Daily 1 150 bytes too heavy at 1x"
}

test "an address goes by its own host, however it's reached" with scenarios {
  page = `<link rel="stylesheet" href="https://fonts.example/css?family=Inter">`
    + `<script>load("https://libs.example/tween.js")</script>`
  fonts = `
    {"address": "https://fonts.example/css?family=Inter", "bytes": 900,
     "loads": ["https://files.example/inter.woff2"]},
    {"address": "https://files.example/inter.woff2", "bytes": 21000},
    `
  fields = freeing([`"fonts.example", "libs.example"`, `"files.example", "libs.example"`], 20_000)
  run = inspected(
    [("index.html", page.pad_end(150))],
    [],
    numbered(fields),
    listing(fonts + tween_entry),
  )
  expect bytes_column(run) == "21,150 1,050" and run.exit_code == 3
  expect rows_of(run, "Why") == "Daily 0 1,150 bytes too heavy at 1x"
}

test "a free address is still a request, and its host and its kind are judged" with scenarios {
  start = frees_libs + `"densities": [1], `
  fields = [
    start + allows_libs + `"max_bytes": 1000, "max_requests": 1`,
    start + `"max_bytes": 1000`,
    start + allows_libs + `"max_bytes": 1000, "forbids": ["script"]`,
  ]
  run = inspected([("index.html", tween.pad_end(60))], [], numbered(fields), listing(tween_entry))
  expect bytes_column(run) == "60 60 60" and run.exit_code == 1
  expect rows_of(run, "Why")
    == "Daily 0 1 request too many at 1x, Daily 1 libs.example isn't an allowed host, "
      + "Daily 2 it doesn't accept scripts"
}

test "the tables and the savings keep a free address's weight" with scenarios {
  page = `<img src="https://cdn.example/bg.jpg" srcset="https://cdn.example/bg@2x.jpg 2x">`
    + `<img src="https://cdn.example/logo.png">`
  entries = `
    {"address": "https://cdn.example/bg.jpg", "bytes": 20000},
    {"address": "https://cdn.example/bg@2x.jpg", "bytes": 55000}
    `
  fields = `"max_bytes": 130, "allowed_hosts": ["cdn.example"], "free_hosts": ["cdn.example"]`
  run = inspected([("index.html", page.pad_end(130))], [], sidebar(fields), listing(entries))
  expect rows_of(run, "Placements").ends_with("130 130 3 - partly checked") and run.exit_code == 3
  expect rows_of(run, "What loads").ends_with("Total bytes 20,130 55,130, Requests 3 3")
  expect rows_of(run, "Largest") == "35,000 bytes off the load give 2x screens the files for 1x"
}

test "a picture counts even if the table shows a heavier, free alternative" with scenarios {
  page = `<picture><source media="(prefers-color-scheme: dark)" srcset="//cdn.example/dark.png">`
    + `<img src="light.png"></picture>`
  entry = `{"address": "https://cdn.example/dark.png", "bytes": 9000}`
  run = inspected(
    [("index.html", page.pad_end(150))],
    [("light.png", 500)],
    numbered(freeing([`"cdn.example"`], 600)),
    listing(entry),
  )
  expect bytes_column(run) == "650" and run.exit_code == 1
  expect rows_of(run, "Why") == "Daily 0 50 bytes too heavy at 1x"
  expect pictures_in(run) == "https://cdn.example/dark.png 9,000"
}

test "a stylesheet and a script are read in their page's encoding" with scenarios {
  page = `<!doctype html><meta charset=iso-2022-jp><link rel=stylesheet href=a.css><p>Sale</p>`
    + `<div></div><script src=a.js></script>`
  letter = "\x1b$B$\"\x1b(B"  // Its second byte is a quote.
  texts: List<(Str, Str)> = [
    ("index.html", page),
    ("a.css", `@import "b.css"; p::before{content:"$"} p{background:url(b.png)}`),
    ("b.css", `div::before{content:"$"} div{background:url(c.png)}`),
    ("a.js", `say("$"); show("d.png");`),
  ]
  saved = texts.map(((path, text)) => (path, text.replace("$", letter)))
  sizes: List<(Str, Size)> = [("b.png", 400), ("c.png", 300), ("d.png", 200)]
  run = inspected(saved.map(((path, text)) => (path, text[..])), sizes, at_most(1000))
  expect pictures_in(run) == "b.png 400 400, c.png 300 300, d.png 200 200" and run.exit_code == 1
  expect rows_of(run, "Unused") == ""
}

test "a source takes its lazy picture's auto, and a size for a medium is skipped" with scenarios {
  page = `
    <!doctype html><picture><source srcset="a.png 900w, b.png 2700w">
    <img loading=lazy sizes=auto width=900 height=250 src=a.png></picture>
    <img srcset="c.png 300w, d.png 900w" sizes="screen and (max-width:400px) 100px, 300px">
    `
  sizes: List<(Str, Size)> = [("a.png", 100), ("b.png", 500), ("c.png", 60), ("d.png", 400)]
  run = inspected([("index.html", page)], sizes, at_most(1000))
  expect pictures_in(run) == "b.png 500 500, c.png 60 -, d.png - 400" and run.exit_code == 1
}

test "a page that a form leads to is judged and in use, but isn't charged" with scenarios {
  page = `
    <!doctype html><form action="thanks.html?from=ad"><button>Go</button>
    <button formaction=more.html>More</button></form>
    <form action=https://shop.example/join></form><form action=%%CLICK_URL%%></form>
    `
  texts: List<(Str, Str)> = [
    ("index.html", page),
    ("thanks.html", "<img src=b.png><script>count()</script>"),
    ("more.html", "<img src=c.png>"),
  ]
  run = inspected(texts, [("b.png", 400), ("c.png", 300), ("old.png", 50)], at_most(300))
  expect rows_of(run, "Only partly checked") == "thanks.html has a script, which wasn't run"
  expect rows_of(run, "Unused") == "old.png 50 bytes"
  expect pictures_in(run) == "" and run.exit_code == 3
}

test "a streamed video leaves a banner partly checked" with scenarios {
  page = `<!doctype html><video autoplay muted src=spot.m3u8></video>`
  playlist = "#EXTM3U\n#EXT-X-TARGETDURATION:6\n#EXTINF:6,\nspot0.ts\n#EXT-X-ENDLIST"
  run = inspected(
    [("index.html", page), ("spot.m3u8", playlist)],
    [("spot0.ts", 900)],
    at_most(500),
  )
  expect rows_of(run, "Only partly checked")
    == "index.html plays spot.m3u8, a playlist that wasn't read"
  expect rows_of(run, "What loads").contains("spot.m3u8 66 66, Total bytes 125 125")
  expect rows_of(run, "Unused files, if nothing unchecked needs them") == "spot0.ts 900 bytes"
  expect run.exit_code == 3
}

test "a picture that loads isn't taken to be replaced" with scenarios {
  styles = each(
    Text(`<style>.x{background:url(b.png)} #/**/i{background:none}</style>`),
    `<style>.x{background:url(b.png)}</style><svg><link rel=stylesheet href=s.css /></svg>`,
    `<style>@layer l{.x{background:url(b.png)}} .x{background:url(a.png)}`
      + ` .x{background:revert-layer}</style>`,
  )
  page = "<!doctype html>{styles}<div class=x id=i></div>"
  texts: List<(Str, Str)> = [("index.html", page), ("s.css", `#i{background:none}`)]
  run = inspected(texts, [("a.png", 100), ("b.png", 500)], at_most(400))
  expect pictures_in(run) == "b.png 500 500" and run.exit_code == 1
}

test "a picture that can never win isn't charged" with scenarios {
  dark = `<!doctype html><link rel=stylesheet media="(prefers-color-scheme: dark)"`
  texts = [
    (
      "index.html",
      "{dark} href=s.css><div class=a></div>" + "<iframe src=f.html></iframe>".repeat(2),
    ),
    ("f.html", "{dark} href=t.css><link rel=stylesheet media=print href=t.css><div class=a></div>"),
    (
      "s.css",
      Text(
        `@media (prefers-color-scheme: dark){.a{background:url(a.png)}} .a{background:url(b.png)}`
      ),
    ),
    ("t.css", Text(`.a{background:url(c.png)} .a{background:url(d.png)}`)),
  ]
  sizes: List<(Str, Size)> = [("a.png", 500), ("b.png", 100), ("c.png", 400), ("d.png", 60)]
  run = inspected(texts.map(((path, text)) => (path[..], text[..])), sizes, at_most(800))
  expect pictures_in(run) == "b.png 100 100, d.png 60 60" and run.exit_code == 0
}

test "a variable's picture is charged where it's used" with scenarios {
  page = `
    <!doctype html><style>
    :root{--lo:url(a.png);--hi:url(b.png);--old:url(e.png)}
    .one{background:var(--lo)} .two{background:var(--big,url(c.png))}
    .gone{background:var(--old)} .tile{background:var(--tile)}
    @media (min-resolution:2dppx){.one{background:var(--hi)} :root{--big:url(d.png)}}
    </style><div class=one></div><div class=two></div>
    <div class=tile style="--tile:url(f.png)"></div><div class=tile style="--tile:url(g.png)"></div>
    `
  sizes: List<(Str, Size)> = [
    ("a.png", 100),
    ("b.png", 250),
    ("c.png", 80),
    ("d.png", 200),
    ("e.png", 300),
    ("f.png", 30),
    ("g.png", 40),
  ]
  run = inspected([("index.html", page)], sizes, at_most(1000))
  expect pictures_in(run)
    == "a.png 100 -, b.png - 250, c.png 80 -, d.png - 200, f.png 30 30, g.png 40 40"
  expect rows_of(run, "Unused") == "" and run.exit_code == 0
}
