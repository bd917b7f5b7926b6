#!/bin/sh
# Tests the built program, $PROGRAM, on real links and pipes. It runs in an empty folder.
set -eu

# Inspects the folder ad, saves the report in the file out, and checks the exit code.
expect_exit() {
  code=0
  "$PROGRAM" ad --limits limits.json > out 2>&1 || code=$?
  [ "$code" = "$1" ] || { echo "expected exit code $1, but got $code: $(cat out)"; exit 1; }
}

expect_text() {
  grep -qF -- "$1" out || { echo "expected '$1', but got: $(cat out)"; exit 1; }
}

echo '{"placements": [{"publisher": "Daily", "name": "Side", "width": 300, "height": 250}]}' > limits.json
mkdir ad private
echo '<img src="secret.png">' > private/page.html
echo 'picture' > ad/a.png

echo '<img src="a.png">' > ad/index.html
expect_exit 0
expect_text eligible

# No link is followed, whether it's to a file or to a folder, and a pipe isn't opened.
ln -s ../private/page.html ad/link.html
ln -s ../private ad/through
mkfifo ad/pipe.html
for name in link.html through/page.html pipe.html; do
  echo "<iframe src=\"$name\"></iframe>" > ad/index.html
  expect_exit 1
  expect_text "$name, which isn't a regular file in the folder"
  if grep -q secret out; then echo "$name was read"; exit 1; fi
done

# Nor does a script's name reach them, or anything else outside the folder.
echo '"a.png"' > private/more.js
ln -s ../private/more.js ad/link.js
mkfifo ad/pipe.js
echo "<script>'link.js', 'through/more.js', 'pipe.js', '../private/more.js', '$PWD/private/more.js'</script>" > ad/index.html
expect_exit 3
grep -Eq 'Requests +1 +1 +1' out || { echo "a name was charged: $(cat out)"; exit 1; }

ln -sf ../private/page.html ad/index.html
expect_exit 2
expect_text 'the folder has no such page'
