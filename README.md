# Banner Bundle Inspector
This command is for the designers and staff of an advertising network. It takes the folder of an HTML banner and a file of publishers' limits, and works out what the banner loads at each screen density. Then it says which placements the banner is eligible for, which files are unused, and where the most bytes could be saved.

It follows frames, stylesheets and the names in scripts, but it runs no script and fetches nothing. So a banner that has a script, or that loads from an outside address, is marked as only partly checked. Pages are read by Python's html.parser, in a sandbox.

## Running it
To build it you need Stet, Python 3.11 and a C compiler. Run these commands in this folder, to build the program and inspect the example banner:

    stet build
    tmp/main example/summer-sale --limits example/publishers.json

The second command prints this report:

```text
Banner
  index.html: 300x250, 7 files, 1,282 bytes

Placements
  Publisher   Placement   Size     Bytes    Limit  Requests  Limit  Verdict
  Daily Post  Sidebar     300x250    993  150,000         5     10  eligible
  Daily Post  Masthead    728x90     993  150,000         5      -  refused
  Lite News   In article  300x250    993      900         5      -  refused

Why it's refused
  Daily Post  Masthead    the banner is 300x250
  Lite News   In article  it doesn't accept nested frames
  Lite News   In article  93 bytes too heavy at 2x

What loads at 300x250
  File               1x   2x   3x
  css/banner.css    184  184  184
  img/beach-2x.svg    -  343  343
  img/beach.svg     175    -    -
  img/logo.svg      114  114  114
  index.html        293  293  293
  price.html         59   59   59
  Total bytes       825  993  993
  Requests            5    5    5

Unused files
  img/old-logo.svg  114 bytes

Largest savings
  168 bytes  off the load    give 2x screens the files for 1x
  114 bytes  off the folder  remove the unused files
```

The report shows the ten largest savings, largest first, or all of them if there are fewer. So a list of ten may have left some out. Four kinds are looked for:
- Removing the unused files. This makes the folder lighter, but no screen's load, so it doesn't help a banner that's too heavy on a screen.
- Referring to just one of some identical files that load together, on the same screen.
- Stripping the metadata from a PNG or a JPEG that loads.
- Giving a screen the files for a lower density.

**The savings don't add up.** Each is worked out by itself, and one that's "off the load" is the most that it could save on one screen. Other screens may save less, and two savings may count the same bytes. Say that giving 2x screens the files for 1x saves 590 bytes, and referring to just one of two identical 2x pictures saves 400. Doing both saves only 590, since neither of those pictures then loads. So inspect the banner again after a change.

The first page is index.html, unless `--page NAME` gives another. `--weights FILE` says what outside addresses weigh. Under Placements, the bytes and the requests are those of the placement's worst screen. Bytes leaves out what comes from its free hosts.

| Exit code | Meaning |
|-|-|
| 0 | The banner is eligible for at least one placement. |
| 1 | Every placement refuses it. |
| 2 | It couldn't be inspected, or the report couldn't be written. |
| 3 | Some placement's limits are met as far as could be traced, but the banner is only partly checked, as it is if it has a script or an outside address. |

If you move the program, keep the folder tmp/main.foreign beside it. To check a change to the code, run `stet prove --thorough` and then `stet test --thorough --scripts`.

## What's proved and what's only tested
The step from what was found in a banner to its verdicts is proved. Finding the banner's files, its references, their kinds and the styles that win is only tested, and a reference that's missed can make a banner eligible with no warning. The cases that we know of are under [Known faults](#known-faults). Nothing has been compared with a real browser.

**These rules are proved,** given what was found:
- A placement refuses a banner exactly when its size, weight, requests, hosts, kinds of content or broken references break that placement's limits, on any of its densities. That includes adding up the bytes and matching a host.
- Of what's charged, a placement's weight leaves out just the addresses on its own free hosts. No other placement's hosts affect it. With no free hosts, it's the screen's full weight.
- A banner that isn't refused is called eligible exactly when no script, outside address, unread part or doubtful markup was found in it.
- A screen is charged for the first page, and for one alternative of each thing that the page or its frames may request. It's also charged for all that the weights say any of those alternatives loads, directly or in turn. Where a style is counted by selector, the alternative may be one of that selector's pictures.
- Anything else that's charged is offered by a shown page's tags, its scripts' names or its winning styles.
- A file is charged at most once, only if it's in the folder, and at its size there. An address is charged at most once, at its listed weight if it has one.
- A script's string counts as a name exactly when it leads to a file in the folder or to a listed address.
- A condition, such as a media query, that's taken to be true or false on a screen is so for every visitor, whatever their other settings.
- Of a list of competing conditions, one is only passed over if every visitor who meets it meets an earlier one too. That two unknown conditions, such as two layers', are never taken for the same is only tested.
- A source that a visitor would take is never left out of the alternatives. A source is left out if its condition is taken to be false, or an earlier one's to be true.
- Two pictures with alternatives share one choice only if they have the same files under the same unsettled conditions, or are counted by selector.
- One choice is charged for just one of its alternatives, unless another choice offers one of them too, or its page is in several frames. It's only tested that a picture is never counted as several choices, which could charge all its alternatives.
- A file is called unused exactly when it isn't the first page, and no reference or link to it was found.

The proofs cover runs that finish, and don't rule out a panic.

**These are checked on every run.** A path that's read has no `..` in it, and is opened below the banner's folder without following links. Python can't reach the banner's files or the network.

**These jobs and rules are only tested:**
- Choosing each file's encoding, and recognizing a playlist.
- Reading HTML and CSS: finding the references, their kinds, their conditions, the scripts and the doubtful markup, and resolving an address to one file or host, or a variable's to its users' files. So is gathering those references into the one list that hosts, kinds, broken references and unused files are judged by.
- Reading the limits file, the weights file and the banner's `ad.size`, listing the folder's files and sizes, and which extension is which kind.
- Finding a script's strings, which file a name prefers, which named pictures are alternatives, and which are left to the page.
- Building a page's tree, matching selectors, the cascade with its imports and rollbacks, filling in variables, and which styles a browser is sure to accept.
- That no visitor loads more than is charged, that matching selectors never makes a load heavier, and that names and weights never make one lighter. Each is tested for full weights and for the bytes that count.
- That making a host free never raises Bytes, and changes no other reason for refusal.
- With free hosts, what a screen would load without the scripts' names or without the weights. If more would count that way, the placement is judged by it.
- Comparing a screen's size or density with a number in a media query, and that a condition which those settle is never left unsettled.
- Narrowing a `srcset` to the one file that a screen takes, and whether a condition has the same answer in another element or frame.
- That only framed pages are shown, how many times each is, and how many alternatives a repeated page is charged for.
- That the alternatives which are charged make the heaviest load, in full or by what counts. This is compared with trying every choice.
- The savings and the report's text, including the reasons that it gives for a refusal. That just the ten largest savings are shown, in order, is tested on generated banners with all four kinds.

The HTML tags and their attributes are compared with a second tokenizer's, and have to be the same unless the banner is marked as partly checked. Generated banners, with stylesheets, frames, dark mode, scripts and their names, outside addresses and their weights, and broken references, are compared with a model of a browser as far as their verdicts. No visit may load more than is charged, and where the screen settles everything, the two have to be equal. Generated elements and selectors are compared with another model in the same way, and a picture that wins for no visitor mustn't be charged. Generated variables, and what uses them, are compared with a third. The trees are only compared with examples written from the HTML standard.

## The limits file
The limits file is JSON with a list of `placements`, like [example/publishers.json](example/publishers.json). An unknown field is an error.

| Field | Meaning | If it's left out |
|-|-|-|
| `publisher`, `name` | What the report calls the placement | required |
| `width`, `height` | Its size in CSS pixels. A banner's `<meta name="ad.size">` has to match, if it has one | required |
| `densities` | The screens to check, as in `[1, 2.625]` | `[1, 2, 3]` |
| `max_bytes`, `max_requests` | The most that one screen may load, counting the first page | no limit |
| `max_folder_bytes` | The most for the whole folder, with its unused files | no limit |
| `allowed_hosts` | Hosts that it may load from. `*.cdn.example` covers those below cdn.example | none |
| `free_hosts` | Hosts whose bytes don't count towards `max_bytes`. They're written and matched as in `allowed_hosts` | none |
| `forbids` | Any of `script`, `frame`, `stylesheet`, `picture`, `font`, `video`, `audio` and `other` | nothing |

Each address goes by its own host, so what a free address `loads` from a host that isn't free still counts. A free address is still a request, still leaves the banner partly checked, and is still judged for its kind. Its host still has to be allowed.

A placement's Bytes may be less than the total under "What loads", because those tables and the savings are shared by all placements, and have full weights. It isn't always that total less the free rows. Where dark mode, say, decides between a heavy free picture and a light one that counts, the table shows the heavy one, and Bytes counts the light one.

[NOTES.md](NOTES.md) says how the harder cases are counted.

## The weights file
An outside address is a request of unknown weight, shown as `?`, unless this file lists it.

```json
{"addresses": [
  {"address": "https://fonts.example/css?family=Inter", "bytes": 900,
   "loads": ["https://files.example/inter.woff2"]},
  {"address": "https://files.example/inter.woff2", "bytes": 21000}]}
```

| Field | Meaning | If it's left out |
|-|-|-|
| `address` | An http or https address, listed once. The host's case, a default port and a fragment don't matter, but a query does | required |
| `bytes` | Its weight, in digits, from 0 to 2^56. It doesn't count in the folder's bytes | required |
| `loads` | Other listed addresses. They and all that they load are charged to each screen that may request this one, even if a heavier alternative is charged in its place | nothing |

Any other field is an error, and so is a total of 2^62 bytes or more. A listed address still leaves a banner partly checked.

## What scripts name
Scripts are read for their strings: inline, in the folder's files, in `on…` attributes and in `javascript:` addresses. A whole string is a name if it leads to a file in the banner, from the script's page or else from the script file's folder, or if it's a listed address. What's named is charged wherever that page is shown, whether or not the script would ever load it.

- Pictures such as `bg.jpg` and `bg@2x.jpg` are alternatives, as in a `srcset`. If the page's tags or styles refer to the one that a screen takes, they decide whether it's charged.
- A named script is read in turn. A named stylesheet's pictures are charged beside the page's own. A named HTML page is a link, and an SVG is only a picture.
- What's named or in `loads` is judged for hosts, and for forbidden content by its extension, as in [src/kind.stet](src/kind.stet). An unknown extension, or none, is `other`.

This reading has limits, which is why the banner stays partly checked:
- Strings aren't joined or searched inside, so `"img/" + name`, `"url(a.png)"`, markup and code in strings are all missed. So are the names in a JSON file or an outside script.
- A template with `${…}` is only a name if that's in its query or its fragment. Strings in the code between the braces are read like any others.
- The only escape that's decoded is `\/`. Any other backslash is read as it is in an address.
- A `/` is told from the start of a regular expression by what comes before it. In rare code, such as a division straight after `}`, that's wrong, and later strings may be missed.

## Streamed video and sound
A video or a sound in the folder is a playlist if its name ends in .m3u8, .m3u or .mpd, in capitals or not, or if its `type` is one of HLS, M3U or DASH. A playlist is charged at its own size and isn't read, so what it plays isn't charged or judged, and is listed as unused, with a warning. Even as one source of several, it leaves the banner partly checked.

## Which styles are matched
A style's picture is charged if it wins on some element of the page, and isn't if it loses on every element that it matches. Selectors are matched if they're made of element names, `*`, classes, ids, the descendant and child combinators, and a final `::before` or `::after`. The `html`, `head`, `body`, `tbody` and `colgroup` that a browser supplies count too.

Any other rule is counted by its selector: whatever the page holds, its picture is charged unless a declaration with the very same selector and property replaces it, and it replaces no other selector's picture. That goes for a whole rule if one selector in its list:
- has anything else, such as `:hover`, `:root`, `[hidden]`, `+`, `~` or an escape.
- is nested in another rule, or is in `@container`, `@scope`, `@starting-style`, a shadow tree or a sheet with `@namespace`.
- may depend on capital letters, as `clipPath` does in SVG, and as `.hero` does for `class=Hero` under an old doctype.
- has a combinator, and matches a part of an SVG that a `<use>` could copy.
- has a name that isn't ASCII, and matches nothing.

All of a page's styles are counted that way if they have `revert-layer`, if a `<meta>` sets a security policy for styles, or if it's uncertain how a browser nests the page's elements:
- An end tag is stray or out of order, or is left out before the end of the page, as in `<li>a<li>b`.
- A browser would move, drop or close an element, as with a `<div>` in a `<p>` or straight in a `<table>`, a link in a link, an `<img>` in the head's `<noscript>` or a second `<body>`.
- The page has MathML, a `<frameset>`, an SVG animation of a class, elements over 500 deep, or markup that leaves it partly checked. Or it's XML, with names in another case than HTML's or SVG's.

## Pictures in variables
A variable's picture is charged as if it were written where it's used, with the value that each element sets or inherits. So a fallback isn't charged beside the value that replaces it. A picture that no rule uses, or only rules that match nothing, is only charged if the banner is partly checked.

Where it can't be told which value an element takes, the variable's pictures are charged where they're set, and its fallbacks as well. That's so if:
- a rule that sets it is counted by selector, unless that selector is just `:root` or `html`. So is one that matches nothing in a partly checked banner. Here `:root` is matched like a class.
- it's set below the root, and the rule that uses it is counted by selector, or matches a part of an SVG that a `<use>` could copy.
- it's registered by `@property`, is in a cycle, or its value has `revert-layer`, `env()`, `attr()` or the like.
- a browser may drop the declaration that uses it, or that has another picture or variable along with one that isn't set.
- its address is a bare string, or its file isn't in the folder of the styles that use it.
- a shadow tree's styles set or use it, or a sheet that a script names shares it with other styles.
- the page is XML, or has a `<use>` of another file.
- the value takes over 64 steps or 10,000 bytes to write out, or has over 64 unsettled forms.

## Known faults
These can give a wrong verdict or wrong advice.

In these cases a banner is passed, is charged too little or has files listed as unused, with no warning:
- An `<iframe>` that shows a picture or a video, such as `<iframe src=a.png>`, passes where frames are forbidden.
- A `<picture>` with a second `<img>` in a `<noscript>` is charged for one file, though two may load when scripts are off.
- A query doesn't make a second file, so `a.png?1` and `a.png?2` are charged as one request, though a browser makes two.
- An icon's host isn't judged, so a `<link rel=icon>` passes even if its host isn't allowed.
- The kind of content goes by the tag and not the file. So `<link rel=prefetch href=a.mp4>` passes where video is forbidden, and `<video src=a.mp3>` passes where audio is.
- A link to a folder, such as `terms/`, doesn't reach its index.html, which isn't judged and is listed as unused.
- A playlist isn't recognized in a `data:` address, or where only a link leads to it, so it doesn't leave the banner partly checked.
- If one folder holds a banner in several sizes, and `--page` chooses one, the other sizes' files are listed as unused.
- Under a security policy for styles, a `<style>` in a shadow tree and a later one in the page may be taken to be allowed or blocked together. If they choose between the same two pictures, only one is charged, though both may load.

In these cases a banner is marked as partly checked, but is also passed, is charged too little or has files listed as unused:
- A video or a font at an outside address is taken to work if it has no stated format, even if it ends in .ogv or .eot. So the source after it isn't charged.
- A picture that a script names isn't charged if the page's styles have it too and it loses there. Nor is a style's picture that only wins once a script removes a class, such as `no-js`.
- What a library loads from an attribute, such as `data-src`, is missed. So are the pictures of a preloaded stylesheet that an `onload` handler switches on.
- A page that a script puts in a frame is treated as a link, so neither it nor its pictures are charged.
- A module's import is looked for beside the page first. If another file there has its name, that one is charged, and the real one is listed as unused.
- An `<embed>` of a video at an outside address, or of a .mov file, passes where video is forbidden.

In these cases a banner is refused, or is charged too much:
- Some fallbacks are charged though no current browser loads them. They are a `nomodule` script, an SVG `<image>`'s `src`, an `<object>` inside a video or another object, and Internet Explorer's `_background`.
- Every picture of a `-moz-image-set`, an `-o-image-set` or a `-ms-image-set` is charged, though they're alternatives.
- If a script swaps an `<img>`'s `a.png` for `a@2x.png`, and names only the second, both are charged, even at 1x.
- Some harmless addresses count as broken references. They are `mraid.js`, which an app supplies, a missing file in Internet Explorer's `behavior`, a doubled slash as in `img//a.png`, and a host whose name isn't ASCII. A weights file can't list such a host either.
- A `preconnect`, a `dns-prefetch` and a prefetched picture are refused where `other` files are forbidden. A page that refreshes to itself is refused where frames are.
- Any attribute that starts with "on" counts as a script, even Inkscape's `only_selected`.

Very large styles are slow to inspect, since they're worked out again for each frame and each screen. Fifty frames that share a 2 MB stylesheet have taken minutes.
