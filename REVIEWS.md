# Reviews

## 2027-01-08, of 2341a99
I read all the code, and ran the built program on about 100 handmade inputs: encodings, odd addresses and file names, links and pipes, text that only looks like a reference, broken limits files, and very large pages and styles. There was no panic, and nothing outside the folder was counted. On 3,000 random banners with competing styles, under every set of three free hosts, freeing a host never raised Bytes or changed Requests, and names and weights never lowered either. I found no bug in free hosts.

There was no browser to try, so what a browser does is taken from the standards. Each placement below is 300x250, and has only the limits that are named.

### Bugs, worst first
1. **A stylesheet or a script in its page's encoding is misread.** With `max_bytes` 150000, a b.png of 200,000 bytes, and these files saved as Shift_JIS:

       index.html  <!doctype html><meta charset=shift_jis><link rel=stylesheet href=a.css><p>
       a.css       p::before{content:"新機能"} p{background:url(b.png)}

   - Right: refused as too heavy, since a sheet with no encoding of its own takes its page's, and b.png loads (rules 1, 6 and 7). That's the answer once a.css starts with `@charset "shift_jis";`.
   - Got: eligible at 126 bytes, exit 0, with no warning. b.png is listed as unused, with advice to remove it.
   - It also refuses good banners. Under `<meta charset=windows-1251>`, a sheet in that encoding with `url(фон.png)` is said to refer to the missing `ôîí.png`, and фон.png is listed as unused. So is кот.png, if a script in that encoding names it.

2. **A streamed video weighs only its playlist.** With `max_bytes` 150000, and a spot0.ts of 900,000 bytes:

       index.html  <video autoplay muted src=spot.m3u8></video>
       spot.m3u8   #EXTM3U
                   #EXT-X-TARGETDURATION:6
                   #EXTINF:6,
                   spot0.ts
                   #EXT-X-ENDLIST

   - Right: refused, or at least only partly checked. Safari plays this with no script, and NOTES.md says that whole videos are charged (rules 1, 6 and 7).
   - Got: eligible at 111 bytes, exit 0, with no warning, and advice to remove spot0.ts as unused. It's also eligible with the playlist as a `<source>` before a light MP4.

3. **A frame that shows a picture or a video isn't a frame.** `<iframe src=a.png></iframe>`, with `"forbids": ["frame"]`. So too with a.mp4.
   - Right: refused. NOTES.md says that an `<iframe>` is a frame even if it has no address, and one that shows a.svg is refused.
   - Got: eligible, exit 0. A row in src/contents.tests expects a picture here, so that test and NOTES.md disagree.

4. **A connection hint counts as an "other file".** With `"forbids": ["other"]` and `"allowed_hosts": ["f.test"]`, the usual way to link a web font:

       <link rel=preconnect href=https://f.test><link rel=stylesheet href=https://f.test/a.css>

   - Right: partly checked, exit 3. The hint loads no file, and the program itself counts no request for it (rule 1).
   - Got: refused, exit 1, with "it doesn't accept other files". So too with `rel=dns-prefetch`.

5. **A host that isn't ASCII is a broken reference.** `<meta charset=utf-8><img src=https://bücher.test/a.png>`, with `"allowed_hosts": ["xn--bcher-kva.test"]`.
   - Right: partly checked, exit 3, as it is when the page spells the same host `xn--bcher-kva.test` (rule 1).
   - Got: refused, since it "isn't an address that can be loaded". A weights file that lists such an address exits 2.

6. **A `<picture>` with a `<noscript>` fallback is undercharged.** This markup is rare in a banner with no scripts. With `max_bytes` 2500, and a.webp of 1,000 bytes, a.jpg of 2,000 and p.gif of 1:

       <picture><source srcset=a.webp><noscript><img src=a.jpg></noscript><img src=p.gif></picture>

   - Right: refused. With scripts off, the first `<img>` loads a.jpg and the second takes a.webp, which makes 3,092 bytes (rule 7).
   - Got: eligible at 2,093 bytes, exit 0.

### For the owner to decide
These follow README.md or NOTES.md, or neither rules them out, but each could hurt a user. I ran each one.

Called eligible, with no warning:
- **Queries.** Five pictures, `a.png?0` to `a.png?4`, are charged as one request of 100,000 bytes. A browser fetches all five.
- **Icons.** `<link rel=icon href=https://evil.test/i.png>` passes a placement that allows no hosts.

Called partly checked, and within a `max_bytes` of 150000, though 200,000 bytes load:
- **A named picture whose rule loses.** The script has `new Image().src="b.png"`, and a style also has b.png, but is beaten or is only for print. It's charged on no screen.
- **A sheet that a handler switches on,** as in `<link rel=preload as=style href=a.css onload="this.rel='stylesheet'">`. Its picture isn't charged, and is listed as unused.
- **A page that a script puts in a frame,** as in `f.src="p.html"`. Neither it nor its picture is charged.
- **A module's import.** js/m.js has `import "./u.js"`. If there's also a u.js beside the page, that one is charged, and js/u.js is listed as unused.

Others:
- **Any attribute that starts with "on" is a script.** Inkscape writes `only_selected="false"` on a path effect, so such a drawing in a page is refused where scripts are forbidden.
- **A doubled slash,** as in `img//a.png`, is a broken reference, though most servers accept it.
- **An embedded video from another host,** as in `<embed src=https://a.test/a.mp4>`, isn't refused where video is forbidden. Nor is `<embed src=a.mov>`. Both are partly checked.
- **Speed with many frames.** Ten frames that share a 190 KB sheet take 3 s on 18 screens. Fifty that share a 2 MB sheet take 168 s, which is far beyond a real banner.
