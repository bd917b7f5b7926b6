# Notes

## Rules that must always hold
1. A banner is never called eligible for a placement whose limits it breaks on any of that placement's screens, and never refused by one whose limits it meets when it's counted as below.
2. A file or an address counts once, however often, by whatever spelling and by whatever way it's reached.
3. A screen is charged for just one of a picture's alternatives, unless something else loads another.
4. Nothing outside the banner's folder is read or counted, whatever its paths, links and scripts say, and nothing is fetched.
5. A banner with scripts that could run is always marked as only partly checked, and its scripts never run.
6. A file that the banner can load or lead to is never listed as unused without a warning. If only part of the banner was checked, the list carries a warning.
7. In a fully checked banner, no visitor loads more than their screen is charged for, counting each file once.
8. Matching selectors never gives a screen more bytes or requests than counting every rule by its selector would.
9. What scripts name and what the weights give only ever add: no screen has fewer bytes or requests than it would without either or both.
10. One placement's free hosts never change another placement's figures or verdict.
11. Making a host free never raises a placement's Bytes, and changes no reason for refusal but "too heavy".
12. The report shows the ten largest savings, largest first, or all of them if there are fewer.

Rules 7 to 9 hold both for full weights and for the bytes that count for a placement.

README.md lists, under "Known faults", where the program falls short of the rules on this page.

## Other rules
These add to the rules in SPEC.md and README.md.

### What's charged
- Weight is a file's size on disk, before any compression.
- Neither a broken reference nor a `data:` address counts as a request.
- A stylesheet is charged on every screen, and its pictures only where its media query may hold.
- Lazy pictures, preloads, whole videos that aren't playlists, the contents of `<noscript>` and `<template>`, every picture that an SVG animation may show, and the page that a refresh or a prerender leads to are all charged. So is every `@font-face`, keyframe and attribute such as `background` or SVG's `fill`.
- An SVG that's shown as a picture loads nothing more, and its scripts don't leave a banner partly checked. One in a frame, an object or a `<use>` is followed like a page.
- Icons, and pages of the banner that a link leads to, are in use but aren't charged. An icon isn't opened.

### Alternatives
- A screen takes the lowest density on offer that's at least its own, or else the highest.
- A `<source>` without `sizes` takes the `auto` of its lazy `<img>`. A `sizes` entry that names a medium, such as `screen`, is skipped.
- If a `<picture>` has some other element before its `<img>`, its sources may not apply, so the `<img>`'s own files are alternatives too.
- The browser is a current one, which takes AVIF, WebP, WOFF2, MP4 and WebM. HEVC, AV1 and a video that's offered as a picture count as rare formats. A video or a font with no stated format goes by its extension.
- Only the first picture in a `cursor` list is charged.
- Where size and density don't settle a choice, the alternative that makes the whole load heaviest is charged. That covers dark mode, rare formats, `@supports`, `@layer`, `calc()` and the width of a nested frame. Each picture, and each layer of competing backgrounds, takes its own worst case, even if no one browser would take them all.
- Two pictures with the same files share one choice only if they have the same unsettled conditions, in the same order. Dark mode and formats are the same throughout a banner, and a width throughout one page. `sizes=auto` on a lazy picture, `@layer` and a sheet that may be disabled are never taken to be the same twice.
- A page that's in several frames may have another width in each, and so take another alternative. Frames that form a cycle count as repeating without end.

### Styles
- Selectors are matched against each page's elements as delivered, with or without scripts. Hidden elements are matched like any other, including the head and what's in a `<noscript>` or a `<template>`. So is a `::before` or `::after` with no content.
- For each element and property the winner is the browser's: `!important` first, then a `style` attribute, then specificity, then order.
- A declaration isn't charged if a stronger one has no unsettled condition that it lacks, counting those of the links and imports that lead to each. Conditions are compared by their words, so nothing follows from dark mode about light mode, or from one width about another. Past eight conditions on one sheet, the rest count as one that's unknown.
- A rule that matches nothing isn't charged, unless the banner is only partly checked. Then it's counted by its selector. A list of selectors matches nothing only if none of them matches on that page.
- Where an unsettled condition decides the winners, each element takes its own worst case, and elements with the same possible winners share one. If that comes to more than counting the same pictures by their selectors, they're counted that way, without those that win nowhere. A placement with free hosts compares the two by the bytes that count.
- Pictures are also counted by selector if counting them by element comes to less than was charged without the scripts' names or the weights. That goes by full weights, and holds for every placement. If a placement with free hosts would still count more on a screen without the names or without the weights, that's what counts.
- A picture in an `@layer` that `revert-layer` may uncover is an alternative to the one that replaces it, if all that selector's elements are rolled back alike. Otherwise both are charged. A rule with `revert-rule` replaces nothing.
- `none` is the only value without a picture that replaces one, whether it's written out or comes from a variable.
- A style that a browser may drop, or that can't be verified, never replaces a picture, and is charged as an alternative to it. That covers a `<link>` in an inline `<svg>`, any sheet in MathML or a `<select>` or after a security policy for styles, an `@import` after other rules, a rule after a stray semicolon, a comment inside an id or a number, a list with an unusual selector, a media query with a mistake or an old prefix, and a value that isn't in a common form, such as one with a typing mistake, a gradient or a `var()` that can't be filled in. A value with `var()` that's filled in with a picture or `none` does replace another, whatever else it has, since a browser never drops it.
- Pictures in `@container`, `@scope`, `@starting-style`, a sheet with `@namespace` or a shadow tree's styles are charged as well as those outside, since they may be on other elements or at another moment.
- A variable's picture goes by its uses, whether they're direct or through other variables. A use counts if some page has both it and the variable among its styles.
  - The picture is looked for from the folder of each page or stylesheet that uses it. Each file that's found is in use, and is charged with the rule that uses it. Only if none of them has it is it looked for from where it's set.
  - A use in another folder than the variable is set in, or by another variable, leaves the banner partly checked.
  - A use that's only reached through a script adds its file, and takes away none that's charged without it. So a page's own uses are filled in as if no named sheet were there.

### Encodings
- A stylesheet goes by its byte order mark, then its `@charset`, then its `<link>`'s `charset`, then the page or sheet that loads it. A file that's loaded in two encodings is read in each.
- A script goes by its mark, then its tag's `charset`, then its page, and a module is UTF-8. One that another script names is read both in its page's encoding and as a module.
- A framed page that declares no encoding takes that of the page around it, and so does a `srcdoc`. But its files are read as UTF-8 if they're valid as that and aren't plain ASCII. If two frames would read it differently, the banner is partly checked.
- Where nothing declares an encoding that's known, a file is UTF-8 if it's valid as that, and otherwise Windows-1252.

### What scripts name
- A script file is read if a tag loads or preloads it as a script, whatever its extension. The text of a `<script>` that has a `src` never runs, and isn't read.
- A page's `<base>` holds for all its scripts, even those before it.
- A file in the script's folder comes before a listed address that the name has on the page.
- Pictures are alternatives across all of one page's scripts, and the first that's named wins a tie, as between `a.png` and `a@1x.png`. Listed addresses are alternatives only if their queries are the same.
- A link or an icon doesn't decide where a picture loads, so naming its file charges it. A name without a known extension is a picture if its page uses it as one.
- A named stylesheet is matched against the page's elements. Its rules compete only with its own and those that it imports. It isn't one of the page's own styles, so a picture that's both named and in that sheet is charged on every screen.
- A stylesheet or a page that a script names is checked like any other, so its own outside addresses, scripts and broken references are reported.
- A named, listed address that ends in .html isn't a link. It's charged, and judged as a frame.

### What's refused
- Hosts, forbidden content and broken references are judged on the whole banner, including linked pages, alternatives that no screen takes, and styles that lose or match nothing. Their files aren't listed as unused. That goes for what a linked page's scripts name, and for the `loads` of any address that the banner refers to.
- Every placement refuses a banner with a broken reference: a missing file, a symbolic link, an address that can't be loaded, or a path that leaves the folder. Names are case-sensitive. A path that starts with `/` leaves the folder, and so does one that climbs out and comes back.
- In a path, a `%` without two hexadecimal digits after it stands for itself, and the name's other escapes are decoded.
- An `<iframe>` is a frame even if it has no address.
- A click-through link isn't an outside address, since nothing loads from it. A link that leads nowhere isn't broken, since it's often a macro such as `%%CLICK_URL%%`. A form's `action` and a button's or an input's `formaction` are links, under all the rules for links.
- Styles with brackets over 256 deep can't be inspected.

### What's only partly checked
- Scripts include `on…` attributes and `javascript:` addresses, but not JSON in a `<script>`. A script that nothing refers to doesn't make a banner partly checked, and is listed as unused.
- Files that end in .svg or .xhtml are read as XML. One that declares its own entities is partly checked, and XSLT counts as a script.
- Each of these also leaves a banner partly checked:
  - a page or a stylesheet in a `data:` address, or a framed or `<use>`d file that isn't a page.
  - a tag or a comment that never ends, or a tag that a browser may split differently, such as one with `==` or a no-break space.
  - a `<` in the text of an element such as `<style>`, after MathML, a `<select>`, a `<frameset>`, or inline SVG that holds HTML or has an unclosed tag.
  - an `image-set` with `var()` or `calc()` in it.
  - a playlist that's preloaded or embedded as a video or a sound. A playlist that's missing is only a broken reference.
  - a `<base>` after the page's head, or a `src` that's only a query such as `?x`, or only a `#` after a `<base>`.
  - an `ad.size` that can't be read. A size of 0 by 0 fits any placement.

### Savings
- A change that saves nothing isn't shown. All the unused files are one saving, and so is each set of identical files.
- Identical pages and stylesheets aren't a saving, since the same text means other files in another folder.
- Metadata is only looked for in files that end in .png, .jpg or .jpeg. Color profiles and Exif don't count, since they change how a picture looks.
- A density is compared with the next lower one that's checked at the same size.
