// Compares whole reports and exit codes with those that the owner gave.
import server/scenarios { CommandResult }
import ./command { inspected }

test "a first page in a subfolder is judged for its size and for its whole folder" with scenarios {
  page = `<!doctype html><meta name=ad.size content="width=300,height=250">`
    + `<img src=../shared/logo.png>`
  limits = `
    {"placements": [
      {"publisher": "Daily Post", "name": "Sidebar", "width": 300, "height": 250,
       "densities": [1], "max_bytes": 300, "max_folder_bytes": 650},
      {"publisher": "Daily Post", "name": "Masthead", "width": 728, "height": 90,
       "densities": [1]},
      {"publisher": "Lite News", "name": "Footer", "width": 300, "height": 250,
       "densities": [1], "max_folder_bytes": 600}
    ]}
    `
  expected = """
    Banner
      mpu/ad.html: 300x250, 3 files, 650 bytes

    Placements
      Publisher   Placement  Size     Bytes  Limit  Requests  Limit  Verdict
      Daily Post  Sidebar    300x250    300    300         2      -  eligible
      Daily Post  Masthead   728x90     300      -         2      -  refused
      Lite News   Footer     300x250    300      -         2      -  refused

    Why it's refused
      Daily Post  Masthead  the banner is 300x250
      Lite News   Footer    the folder is 50 bytes too heavy

    What loads at 300x250
      File              1x
      mpu/ad.html      100
      shared/logo.png  200
      Total bytes      300
      Requests           2

    Unused files
      shared/draft.png  350 bytes

    Largest savings
      350 bytes  off the folder  remove the unused files
    """
  run = inspected(
    [("mpu/ad.html", page.pad_end(100))],
    [("shared/logo.png", 200), ("shared/draft.png", 350)],
    limits,
    arguments: "ad --limits limits.json --page mpu/ad.html",
  )
  expect run == CommandResult { exit_code: 0, stdout: expected + "\n" }
}

test "a name in the wrong case and paths that leave the folder are broken references"
    with scenarios {
  page =
    `<!doctype html><img src=Logo.png><img src=../limits.json><img src=/a.png>` + `<img src=a.png>`
  limits = `
    {"placements": [
      {"publisher": "Daily Post", "name": "Sidebar", "width": 300, "height": 250,
       "densities": [1]}
    ]}
    `
  expected = """
    Banner
      index.html: no declared size, 3 files, 210 bytes

    Broken references
      index.html refers to Logo.png, which isn't a regular file in the folder
      index.html refers to ../limits.json, which leaves the folder
      index.html refers to /a.png, which leaves the folder

    Placements
      Publisher   Placement  Size     Bytes  Limit  Requests  Limit  Verdict
      Daily Post  Sidebar    300x250    140      -         2      -  refused

    Why it's refused
      Daily Post  Sidebar  the banner has broken references

    What loads at 300x250
      File          1x
      a.png         40
      index.html   100
      Total bytes  140
      Requests       2

    Unused files
      logo.png  70 bytes

    Largest savings
      70 bytes  off the folder  remove the unused files
    """
  run = inspected([("index.html", page.pad_end(100))], [("logo.png", 70), ("a.png", 40)], limits)
  expect run == CommandResult { exit_code: 1, stdout: expected + "\n" }
}

test "each placement's size has its own table, and identical files are a saving" with scenarios {
  page = `<!doctype html><style>p{background:url(a.png)} `
    + `@media (min-width:600px){p{background:url(wide.png)}}</style><p><img src=star.png>`
    + `<img src=copy.png></p>`
  limits = `
    {"placements": [
      {"publisher": "Daily Post", "name": "Sidebar", "width": 300, "height": 250,
       "densities": [1], "max_bytes": 500},
      {"publisher": "Daily Post", "name": "Masthead", "width": 728, "height": 90,
       "densities": [1], "max_bytes": 500}
    ]}
    `
  expected = """
    Banner
      index.html: no declared size, 5 files, 760 bytes

    Placements
      Publisher   Placement  Size     Bytes  Limit  Requests  Limit  Verdict
      Daily Post  Sidebar    300x250    360    500         4      -  eligible
      Daily Post  Masthead   728x90     660    500         4      -  refused

    Why it's refused
      Daily Post  Masthead  160 bytes too heavy at 1x

    What loads at 300x250
      File          1x
      a.png        100
      copy.png      30
      index.html   200
      star.png      30
      Total bytes  360
      Requests       4

    What loads at 728x90
      File          1x
      copy.png      30
      index.html   200
      star.png      30
      wide.png     400
      Total bytes  660
      Requests       4

    Largest savings
      30 bytes  off the load  refer to just one of the identical copy.png, star.png
    """
  run = inspected(
    [("index.html", page.pad_end(200)), ("star.png", "*".repeat(30)), ("copy.png", "*".repeat(30))],
    [("a.png", 100), ("wide.png", 400)],
    limits,
  )
  expect run == CommandResult { exit_code: 0, stdout: expected + "\n" }
}

test "a font takes its first usable source, and an image-set the next density up" with scenarios {
  page = `<!doctype html><style>`
    + `@font-face{font-family:F;src:url(f.eot) format("embedded-opentype"),`
    + `url(f.woff2) format("woff2"),url(f.ttf)} `
    + `p{font-family:F;background:image-set("a.png" 1x,"b.png" 2x,"c.png" 3x)}</style>`
    + `<p>Sale<img src="data:image/gif;base64,R0lG"></p>`
  limits = `
    {"placements": [
      {"publisher": "Daily Post", "name": "Sidebar", "width": 300, "height": 250,
       "densities": [1, 1.5, 2.625], "max_bytes": 850, "max_requests": 3},
      {"publisher": "Lite News", "name": "In article", "width": 300, "height": 250,
       "densities": [1, 1.5, 2.625], "max_bytes": 670}
    ]}
    `
  expected = """
    Banner
      index.html: no declared size, 7 files, 2,120 bytes

    Placements
      Publisher   Placement   Size     Bytes  Limit  Requests  Limit  Verdict
      Daily Post  Sidebar     300x250    850    850         3      3  eligible
      Lite News   In article  300x250    850    670         3      -  refused

    Why it's refused
      Lite News  In article  180 bytes too heavy at 2.625x

    What loads at 300x250
      File          1x  1.5x  2.625x
      a.png        100     -       -
      b.png          -   220       -
      c.png          -     -     400
      f.woff2      150   150     150
      index.html   300   300     300
      Total bytes  550   670     850
      Requests       3     3       3

    Largest savings
      180 bytes  off the load  give 2.625x screens the files for 1.5x
      120 bytes  off the load  give 1.5x screens the files for 1x
    """
  run = inspected(
    [("index.html", page.pad_end(300))],
    [
      ("f.eot", 500),
      ("f.woff2", 150),
      ("f.ttf", 450),
      ("a.png", 100),
      ("b.png", 220),
      ("c.png", 400),
    ],
    limits,
  )
  expect run == CommandResult { exit_code: 0, stdout: expected + "\n" }
}

test "a page that's in two frames is charged for two of its alternatives" with scenarios {
  page = `<!doctype html><base href=in/><iframe src=f.html></iframe><iframe src=f.html></iframe>`
  frame = `<img srcset="a.png 100w, b.png 200w, c.png 400w">`
  limits = `
    {"placements": [
      {"publisher": "Daily Post", "name": "Sidebar", "width": 300, "height": 250,
       "densities": [1], "max_bytes": 640},
      {"publisher": "Lite News", "name": "In article", "width": 300, "height": 250,
       "densities": [1], "max_bytes": 640, "forbids": ["frame"]}
    ]}
    `
  expected = """
    Banner
      index.html: no declared size, 5 files, 700 bytes

    Placements
      Publisher   Placement   Size     Bytes  Limit  Requests  Limit  Verdict
      Daily Post  Sidebar     300x250    640    640         4      -  eligible
      Lite News   In article  300x250    640    640         4      -  refused

    Why it's refused
      Lite News  In article  it doesn't accept nested frames

    What loads at 300x250
      File          1x
      in/b.png     150
      in/c.png     340
      in/f.html     50
      index.html   100
      Total bytes  640
      Requests       4
    """
  run = inspected(
    [("index.html", page.pad_end(100)), ("in/f.html", frame.pad_end(50))],
    [("in/a.png", 60), ("in/b.png", 150), ("in/c.png", 340)],
    limits,
  )
  expect run == CommandResult { exit_code: 0, stdout: expected + "\n" }
}

test "a variable that :hover may set is charged with all its values and its fallback"
    with scenarios {
  page = `<!doctype html><style>:root{--i:url(a.png)} p:hover{--i:url(b.png)} `
    + `p{background:var(--i,url(c.png))}</style><p>Sale</p>`
  limits = `
    {"placements": [
      {"publisher": "Daily Post", "name": "Sidebar", "width": 300, "height": 250,
       "densities": [1], "max_bytes": 490},
      {"publisher": "Lite News", "name": "In article", "width": 300, "height": 250,
       "densities": [1], "max_bytes": 489}
    ]}
    `
  expected = """
    Banner
      index.html: no declared size, 4 files, 490 bytes

    Placements
      Publisher   Placement   Size     Bytes  Limit  Requests  Limit  Verdict
      Daily Post  Sidebar     300x250    490    490         4      -  eligible
      Lite News   In article  300x250    490    489         4      -  refused

    Why it's refused
      Lite News  In article  1 byte too heavy at 1x

    What loads at 300x250
      File          1x
      a.png        100
      b.png        200
      c.png         40
      index.html   150
      Total bytes  490
      Requests       4
    """
  run = inspected(
    [("index.html", page.pad_end(150))],
    [("a.png", 100), ("b.png", 200), ("c.png", 40)],
    limits,
  )
  expect run == CommandResult { exit_code: 0, stdout: expected + "\n" }
}

test "a variable that a shadow tree uses is charged on every screen" with scenarios {
  page = `<!doctype html><style>:root{--lo:url(a.png);--hi:url(b.png);--old:url(c.png)} `
    + `p{background:var(--lo)} @media (min-resolution:2dppx){p{background:var(--hi)}}</style>`
    + `<p>Sale</p><div><template shadowrootmode=open><style>b{background:var(--lo)}</style>`
    + `<b>Now</b></template></div>`
  limits = `
    {"placements": [
      {"publisher": "Daily Post", "name": "Sidebar", "width": 300, "height": 250,
       "densities": [1, 2], "max_bytes": 650},
      {"publisher": "Lite News", "name": "In article", "width": 300, "height": 250,
       "densities": [1, 2], "max_bytes": 600}
    ]}
    `
  expected = """
    Banner
      index.html: no declared size, 4 files, 740 bytes

    Placements
      Publisher   Placement   Size     Bytes  Limit  Requests  Limit  Verdict
      Daily Post  Sidebar     300x250    650    650         3      -  eligible
      Lite News   In article  300x250    650    600         3      -  refused

    Why it's refused
      Lite News  In article  50 bytes too heavy at 2x

    What loads at 300x250
      File          1x   2x
      a.png        100  100
      b.png          -  250
      index.html   300  300
      Total bytes  400  650
      Requests       2    3

    Largest savings
      250 bytes  off the load  give 2x screens the files for 1x
    """
  run = inspected(
    [("index.html", page.pad_end(300))],
    [("a.png", 100), ("b.png", 250), ("c.png", 90)],
    limits,
  )
  expect run == CommandResult { exit_code: 0, stdout: expected + "\n" }
}

test "a rollback on just one of a selector's elements gets both pictures charged" with scenarios {
  page = `<!doctype html><style>@layer l{.x{background:url(b.png)}} .x{background:url(a.png)} `
    + `#i{background:revert-layer}</style><div class=x></div><div class=x id=i></div>`
  limits = `
    {"placements": [
      {"publisher": "Daily Post", "name": "Sidebar", "width": 300, "height": 250,
       "densities": [1], "max_bytes": 600},
      {"publisher": "Lite News", "name": "In article", "width": 300, "height": 250,
       "densities": [1], "max_bytes": 500}
    ]}
    `
  expected = """
    Banner
      index.html: no declared size, 3 files, 600 bytes

    Placements
      Publisher   Placement   Size     Bytes  Limit  Requests  Limit  Verdict
      Daily Post  Sidebar     300x250    600    600         3      -  eligible
      Lite News   In article  300x250    600    500         3      -  refused

    Why it's refused
      Lite News  In article  100 bytes too heavy at 1x

    What loads at 300x250
      File          1x
      a.png        100
      b.png        300
      index.html   200
      Total bytes  600
      Requests       3
    """
  run = inspected([("index.html", page.pad_end(200))], [("a.png", 100), ("b.png", 300)], limits)
  expect run == CommandResult { exit_code: 0, stdout: expected + "\n" }
}

test "savings that overlap are each shown in full" with scenarios {
  page = `<img src=a.png srcset="a2.png 2x"><img src=b.png srcset="b2.png 2x">`
  limits = `
    {"placements": [
      {"publisher": "Daily Post", "name": "Sidebar", "width": 300, "height": 250,
       "densities": [1, 2], "max_bytes": 200}
    ]}
    `
  expected = """
    Banner
      index.html: no declared size, 5 files, 1,078 bytes

    Placements
      Publisher   Placement  Size     Bytes  Limit  Requests  Limit  Verdict
      Daily Post  Sidebar    300x250    868    200         3      -  refused

    Why it's refused
      Daily Post  Sidebar  78 bytes too heavy at 1x
      Daily Post  Sidebar  668 bytes too heavy at 2x

    What loads at 300x250
      File          1x   2x
      a.png        100    -
      a2.png         -  400
      b.png        110    -
      b2.png         -  400
      index.html    68   68
      Total bytes  278  868
      Requests       3    3

    Largest savings
      590 bytes  off the load  give 2x screens the files for 1x
      400 bytes  off the load  refer to just one of the identical a2.png, b2.png
    """
  picture = "x".repeat(400)
  run = inspected(
    [("index.html", page), ("a2.png", picture), ("b2.png", picture)],
    [("a.png", 100), ("b.png", 110)],
    limits,
  )
  expect run == CommandResult { exit_code: 1, stdout: expected + "\n" }
}

test "the smallest of eleven savings is left out" with scenarios {
  var pictures = List<(Text, Text)>()
  for at, letter in "abcdefghijk".char_list() {
    for number in 1..=2 {
      pictures.push(("{letter}{number}.png", "{letter}".repeat(20 + 10 * at)))
    }
  }

  page = pictures.map(((name, _)) => "<img src={name}>").join("")
  limits = `
    {"placements": [
      {"publisher": "Daily Post", "name": "Sidebar", "width": 300, "height": 250,
       "densities": [1], "max_bytes": 5000}
    ]}
    `
  expected = """
    Banner
      index.html: no declared size, 23 files, 1,892 bytes

    Placements
      Publisher   Placement  Size     Bytes  Limit  Requests  Limit  Verdict
      Daily Post  Sidebar    300x250  1,892  5,000        23      -  eligible

    What loads at 300x250
      File            1x
      a1.png          20
      a2.png          20
      b1.png          30
      b2.png          30
      c1.png          40
      c2.png          40
      d1.png          50
      d2.png          50
      e1.png          60
      e2.png          60
      f1.png          70
      f2.png          70
      g1.png          80
      g2.png          80
      h1.png          90
      h2.png          90
      i1.png         100
      i2.png         100
      index.html     352
      j1.png         110
      j2.png         110
      k1.png         120
      k2.png         120
      Total bytes  1,892
      Requests        23

    Largest savings
      120 bytes  off the load  refer to just one of the identical k1.png, k2.png
      110 bytes  off the load  refer to just one of the identical j1.png, j2.png
      100 bytes  off the load  refer to just one of the identical i1.png, i2.png
       90 bytes  off the load  refer to just one of the identical h1.png, h2.png
       80 bytes  off the load  refer to just one of the identical g1.png, g2.png
       70 bytes  off the load  refer to just one of the identical f1.png, f2.png
       60 bytes  off the load  refer to just one of the identical e1.png, e2.png
       50 bytes  off the load  refer to just one of the identical d1.png, d2.png
       40 bytes  off the load  refer to just one of the identical c1.png, c2.png
       30 bytes  off the load  refer to just one of the identical b1.png, b2.png
    """
  var texts: List<(Str, Str)> = [("index.html", page)]
  for (name, picture) in pictures { texts.push((name, picture)) }
  run = inspected(texts, [], limits)
  expect run == CommandResult { exit_code: 0, stdout: expected + "\n" }
}

test "identical files save what they would on the screen that loads most of them" with scenarios {
  page = `<img src=a.png><img src=b.png><img src=small.png srcset="c.png 2x">`
  limits = `
    {"placements": [
      {"publisher": "Daily Post", "name": "Sidebar", "width": 300, "height": 250,
       "densities": [1, 2], "max_bytes": 5000}
    ]}
    `
  expected = """
    Banner
      index.html: no declared size, 5 files, 1,017 bytes

    Placements
      Publisher   Placement  Size     Bytes  Limit  Requests  Limit  Verdict
      Daily Post  Sidebar    300x250    967  5,000         4      -  eligible

    What loads at 300x250
      File          1x   2x
      a.png        300  300
      b.png        300  300
      c.png          -  300
      index.html    67   67
      small.png     50    -
      Total bytes  717  967
      Requests       4    4

    Largest savings
      600 bytes  off the load  refer to just one of the identical a.png, b.png, c.png
      250 bytes  off the load  give 2x screens the files for 1x
    """
  picture = "x".repeat(300)
  run = inspected(
    [("index.html", page), ("a.png", picture), ("b.png", picture), ("c.png", picture)],
    [("small.png", 50)],
    limits,
  )
  expect run == CommandResult { exit_code: 0, stdout: expected + "\n" }
}

test "identical files that never load together aren't shown as a saving" with scenarios {
  page = `<img src=a.png srcset="b.png 2x">`
  limits = `
    {"placements": [
      {"publisher": "Daily Post", "name": "Sidebar", "width": 300, "height": 250,
       "densities": [1, 2], "max_bytes": 5000}
    ]}
    `
  expected = """
    Banner
      index.html: no declared size, 4 files, 933 bytes

    Placements
      Publisher   Placement  Size     Bytes  Limit  Requests  Limit  Verdict
      Daily Post  Sidebar    300x250    333  5,000         2      -  eligible

    What loads at 300x250
      File          1x   2x
      a.png        300    -
      b.png          -  300
      index.html    33   33
      Total bytes  333  333
      Requests       2    2

    Unused files
      old.png  300 bytes

    Largest savings
      300 bytes  off the folder  remove the unused files
    """
  picture = "x".repeat(300)
  run = inspected(
    [("index.html", page), ("a.png", picture), ("b.png", picture), ("old.png", picture)],
    [],
    limits,
  )
  expect run == CommandResult { exit_code: 0, stdout: expected + "\n" }
}
