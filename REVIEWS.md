# Reviews
Of the bugs below, the first review's 1 and 2 and the second's 1, 2 and 4 have since been fixed. README.md lists what still stands.

## 2027-01-08, of 2341a99
I read all the code, and ran the built program on about 100 handmade inputs: encodings, odd addresses and file names, links and pipes, text that only looks like a reference, broken limits files, and very large pages and styles. There was no panic, and nothing outside the folder was counted. On 3,000 random banners with competing styles, under every set of three free hosts, freeing a host never raised Bytes or changed Requests, and names and weights never lowered either. I found no bug in free hosts.

There was no browser to try, so what a browser does is taken from the standards. Each placement below is 300x250, and has only the limits that are named.

### Bugs, worst first
1. **A stylesheet or a script in its page's encoding is misread.** With `max_bytes` 150000, a b.png of 200,000 bytes, and these files saved as Shift_JIS:

       index.html  <!doctype html><meta charset=shift_jis><link rel=stylesheet href=a.css><p>
       a.css       p::before{content:"新機能"} p{background:url(b.png)}

   - Right: refused as too heavy, since a sheet with no encoding of its own takes its page's, and b.png loads (rules 1, 6 and 7). That's the answer once a.css starts with `@charset "shift_jis";`.
   - Got: eligible at 126 bytes, exit 0, with no warning. b.png is listed as unused, with advice to remove it.
   - It also refuses good banners. Under `<meta charset=windows-1251>`, a sheet in that encoding with `url(фон.png)` is said to refer to the missing `ôîí.png`, and фон.png is listed as unused. So is кот.png, if a script in that encoding names it.

2. **A streamed video weighs only its playlist.** With `max_bytes` 150000, and a spot0.ts of 900,000 bytes:

       index.html  <video autoplay muted src=spot.m3u8></video>
       spot.m3u8   #EXTM3U
                   #EXT-X-TARGETDURATION:6
                   #EXTINF:6,
                   spot0.ts
                   #EXT-X-ENDLIST

   - Right: refused, or at least only partly checked. Safari plays this with no script, and NOTES.md says that whole videos are charged (rules 1, 6 and 7).
   - Got: eligible at 111 bytes, exit 0, with no warning, and advice to remove spot0.ts as unused. It's also eligible with the playlist as a `<source>` before a light MP4.

3. **A frame that shows a picture or a video isn't a frame.** `<iframe src=a.png></iframe>`, with `"forbids": ["frame"]`. So too with a.mp4.
   - Right: refused. NOTES.md says that an `<iframe>` is a frame even if it has no address, and one that shows a.svg is refused.
   - Got: eligible, exit 0. A row in src/contents.tests expects a picture here, so that test and NOTES.md disagree.

4. **A connection hint counts as an "other file".** With `"forbids": ["other"]` and `"allowed_hosts": ["f.test"]`, the usual way to link a web font:

       <link rel=preconnect href=https://f.test><link rel=stylesheet href=https://f.test/a.css>

   - Right: partly checked, exit 3. The hint loads no file, and the program itself counts no request for it (rule 1).
   - Got: refused, exit 1, with "it doesn't accept other files". So too with `rel=dns-prefetch`.

5. **A host that isn't ASCII is a broken reference.** `<meta charset=utf-8><img src=https://bücher.test/a.png>`, with `"allowed_hosts": ["xn--bcher-kva.test"]`.
   - Right: partly checked, exit 3, as it is when the page spells the same host `xn--bcher-kva.test` (rule 1).
   - Got: refused, since it "isn't an address that can be loaded". A weights file that lists such an address exits 2.

6. **A `<picture>` with a `<noscript>` fallback is undercharged.** This markup is rare in a banner with no scripts. With `max_bytes` 2500, and a.webp of 1,000 bytes, a.jpg of 2,000 and p.gif of 1:

       <picture><source srcset=a.webp><noscript><img src=a.jpg></noscript><img src=p.gif></picture>

   - Right: refused. With scripts off, the first `<img>` loads a.jpg and the second takes a.webp, which makes 3,092 bytes (rule 7).
   - Got: eligible at 2,093 bytes, exit 0.

### For the owner to decide
These follow README.md or NOTES.md, or neither rules them out, but each could hurt a user. I ran each one.

Called eligible, with no warning:
- **Queries.** Five pictures, `a.png?0` to `a.png?4`, are charged as one request of 100,000 bytes. A browser fetches all five.
- **Icons.** `<link rel=icon href=https://evil.test/i.png>` passes a placement that allows no hosts.

Called partly checked, and within a `max_bytes` of 150000, though 200,000 bytes load:
- **A named picture whose rule loses.** The script has `new Image().src="b.png"`, and a style also has b.png, but is beaten or is only for print. It's charged on no screen.
- **A sheet that a handler switches on,** as in `<link rel=preload as=style href=a.css onload="this.rel='stylesheet'">`. Its picture isn't charged, and is listed as unused.
- **A page that a script puts in a frame,** as in `f.src="p.html"`. Neither it nor its picture is charged.
- **A module's import.** js/m.js has `import "./u.js"`. If there's also a u.js beside the page, that one is charged, and js/u.js is listed as unused.

Others:
- **Any attribute that starts with "on" is a script.** Inkscape writes `only_selected="false"` on a path effect, so such a drawing in a page is refused where scripts are forbidden.
- **A doubled slash,** as in `img//a.png`, is a broken reference, though most servers accept it.
- **An embedded video from another host,** as in `<embed src=https://a.test/a.mp4>`, isn't refused where video is forbidden. Nor is `<embed src=a.mov>`. Both are partly checked.
- **Speed with many frames.** Ten frames that share a 190 KB sheet take 3 s on 18 screens. Fifty that share a 2 MB sheet take 168 s, which is far beyond a real banner.

## 2027-01-08, second review, of df30acb
The code hasn't changed since the review above, so its bugs stand and aren't repeated. I read all the code, and ran about 70 handmade inputs where that review didn't look: fallbacks of every kind, `sizes`, pictures in variables, forms, weighed alternatives, ad servers' macros, the savings, the edge of each limit, and ways of starting the command. 6,000 banners made by splicing and damaging the tests' markup and styles gave no panic. Sixteen large inputs, such as 20,000 placements, 100,000 weights and 2,000 linked pages, each took under 4 s. I found no bug in the savings.

Again there was no browser, so what one does is taken from the standards. Each placement is 300x250 with `max_bytes` 150000, unless it has other limits named. a.png has 60,000 bytes.

### Bugs, worst first
1. **A wrong width is used for a `srcset`, so a heavy banner is eligible.** With a b.png of 200,000 bytes, either of:

       <picture><source srcset="a.png 900w, b.png 2700w"><img loading=lazy sizes=auto width=900 height=250 src=a.png></picture>
       <img srcset="a.png 300w, b.png 900w" sizes="screen and (max-width:400px) 100px, 300px">

   - Right: refused, since 2x and 3x screens load b.png (rules 1 and 7). In the first, a `<source>` with no `sizes` takes its lazy `<img>`'s `auto`, and the program refuses it once the source says `sizes=auto` too. In the second, `sizes` can't name a medium such as `screen`, so a browser skips that entry and uses 300px.
   - Got: eligible at 60,120 and 60,087 bytes, exit 0, with no warning.

2. **A page that a form leads to is listed as unused, and isn't judged.** With only `"forbids": ["script"]`, and any b.png:

       index.html   <form action=thanks.html><button>Go</button></form>
       thanks.html  <img src=b.png><script src=https://evil.test/a.js></script>

   - Right: refused for the script and the host, with nothing unused, as it is with `<a href=thanks.html>` (rule 6, and the rule that linked pages are judged).
   - Got: eligible, exit 0, and advice with no warning to remove thanks.html and b.png, which would break the banner. A button's `formaction` page is listed as unused too.

3. **An outside video or font doesn't go by its extension.** With v.test allowed, and weights of 100,000 bytes for a.ogv and 900,000 for a.mp4:

       <video autoplay muted><source src=https://v.test/a.ogv><source src=https://v.test/a.mp4></video>

   - Right: refused, since a browser without Ogg loads the MP4. NOTES.md says that a video or a font with no stated format goes by its extension. It's refused if the files are in the folder, or with `type=video/ogg`.
   - Got: within the limit at 100,096 bytes, exit 3. The MP4 is said to be weighed, but is charged on no screen. Likewise, `src:url(https://v.test/a.eot),url(a.ttf)` never charges a.ttf.

4. **Alternative pictures that are kept in variables are all charged.** With a b.png of 120,000 bytes:

       <style>:root{--lo:url(a.png);--hi:url(b.png)} p{background:var(--lo)} @media (min-resolution:2dppx){p{background:var(--hi)}}</style><p>x

   - Right: eligible, as it is with the addresses written in place. Setting a variable loads nothing, and SPEC.md says that alternatives are never all charged to one screen (rules 1 and 3).
   - Got: refused at 180,136 bytes, with both pictures on every screen. Both are also charged at 2x for `var(--hi,url(a.png))`, where only 2x sets `--hi`. And a variable's picture is charged when the only rule that uses it matches nothing.

5. **A fallback that no current browser loads is charged beside what it stands in for.** Each a has 60,000 bytes, and each b or p has 120,000:

       <script type=module src=a.js></script><script nomodule src=b.js></script>
       <svg><image href=a.svg src=b.png width=9 height=9 /></svg>
       <object data=a.webp><object data=b.png></object></object>
       <video src=a.mp4><object data=p.swf></object></video>

   - Right: within the limit, since NOTES.md says that the browser is a current one (rules 1 and 3). It doesn't fetch a `nomodule` script, an SVG `<image>`'s `src`, or an `<object>` in a video or in an object that's shown.
   - Got: each is refused at over 180,000 bytes, with both files on every screen.

6. **An `image-set` with an old prefix is charged for all its pictures.** With a b.png of 120,000 bytes, a `<p>`, and this style. So too with `-o-` or `-ms-`:

       p{background:-webkit-image-set(url(a.png) 1x,url(b.png) 2x);
       background:-moz-image-set(url(a.png) 1x,url(b.png) 2x)}

   - Right: eligible. A screen loads one picture, whether its browser takes the second line or drops it (SPEC.md, and rule 3).
   - Got: refused at 180,135 bytes.

### For the owner to decide
These follow README.md or NOTES.md, or neither rules them out, but each could hurt a user. I ran each one.

Refused:
- **In-app banners.** `<script src=mraid.js>` is how MRAID has a banner ask the app for its library, which is never in the folder. It's a broken reference, so every placement refuses the banner.
- **A script that swaps in the 2x picture.** With `<img src=a.png>` and a script that names only `a@2x.png`, both are charged even at 1x.
- **Styles for old Internet Explorer.** `_background:url(b.png)` is charged beside `background`, and `behavior:url(PIE.htc)` is a broken reference if that file was left out.
- **A page that refreshes to itself,** with `content="30;url=index.html"`, is refused where frames are forbidden.

Passed:
- **Pictures that a library loads from an attribute,** as in Google Web Designer's `<gwd-image source=…>`, `<amp-img src=…>` and `<img data-src=…>`. A banner with 380,000 bytes of them is partly checked at 102 bytes, and they're listed as unused.
- **A class that a script removes.** `.no-js p` with a light picture beats `p` with one of 200,000 bytes, which every visitor with scripts loads. It's partly checked at 245 bytes.
- **A kind goes by the tag, and not the file.** `<link rel=prefetch href=a.mp4>` is eligible where video is forbidden, and `<video autoplay src=a.mp3>` where audio is. A prefetched a.png is refused as an "other file".
- **A link to a folder.** With `<a href=terms/>`, terms/index.html is listed as unused with no warning, and its script isn't judged. Most servers would show it.
- **Several sizes in one folder.** With `--page a/index.html`, the report advises removing b/index.html and its pictures.
