# Notes

## Open questions about the spec
- **Does a script that nothing refers to make a banner "partly checked"?** Today it doesn't. It can't run, so it's listed as unused. The same goes for a script in an SVG that's only shown as a picture.
- **Is weight measured before or after compression?** Today it's the files' size on disk, which is never less than what a compressing server sends.
- **Are `a.png?v=1` and `a.png?v=2` one file?** A browser fetches both, but the spec says that a file counts once, so today they're one request.
- **Is a click-through link an "outside address"?** Today it isn't, since nothing loads from it.

## Rules that must always hold
1. A banner is never called eligible for a placement whose limits it breaks on any of that placement's screens, and never refused by one whose limits it meets.
2. A file counts once, however often and by whatever spelling it's referred to.
3. A screen is charged for just one of a picture's alternatives.
4. Nothing outside the banner's folder is read or counted, whatever its paths and links say.
5. A banner with scripts is always marked as only partly checked, and its scripts never run.
6. A file that the banner can load is never listed as unused.
