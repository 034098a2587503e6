#!/bin/sh
# Checks that the real kernel's refusals mark the totals that they affect.
set -eu

# Root can read any folder, unless it gives up the capabilities for that.
restricted=
if [ "$(id -u)" = 0 ]; then
  restricted='setpriv --bounding-set=-dac_override,-dac_read_search'
  if ! $restricted true; then
    echo "root can't give up its capabilities here" > "$SKIP_FILE"
    exit 0
  fi
fi

expect_incomplete() {
  code=0
  $restricted "$PROGRAM" "$@" > out 2> err || code=$?
  [ "$code" = 1 ] || { echo "$*: expected exit code 1, but got $code: $(cat err)"; exit 1; }
}

mkdir -p t/a/closed t/listed t/open
touch t/a/closed/f t/listed/f t/open/f
trap 'chmod 700 t/a/closed t/listed' EXIT
chmod 000 t/a/closed
chmod 400 t/listed  # Its names can be listed, but not examined.

expect_incomplete survey t
marked=$(sed -n 's/.* incomplete  //p' out | LC_ALL=C sort | tr '\n' ' ')
[ "$marked" = 't t/a t/a/closed t/listed ' ] || { cat out; exit 1; }
grep -qxF "wouldfree: can't read t/a/closed: access is denied" err

for folder in t/a t/a/closed t/listed; do
  expect_incomplete free t/open "$folder" --search t
  grep -qx 'Would be freed: .* (incomplete)' out
done

$restricted "$PROGRAM" free t/open --search t > out

# A plan is marked from the unreadable folder on, and never looks at one that it doesn't need.
expect_incomplete plan t/open t/a t/open
marked=$(sed -n 's/.* incomplete  //p' out | tr '\n' ' ')
[ "$marked" = 't/a t/open ' ] || { cat out; exit 1; }
echo x > t/open/f
sync t/open/f
$restricted "$PROGRAM" plan t/open t/a --need 1 > out

# A file that may not be read is refused if it's named, but counts as usual inside a folder.
echo x > t/open/secret
chmod 000 t/open/secret
code=0
$restricted "$PROGRAM" plan t/open/f t/open/secret --need 1 > out 2> err || code=$?
[ "$code" = 2 ]
[ ! -s out ]
grep -qxF "wouldfree: t/open/secret: access is denied" err
$restricted "$PROGRAM" free t/open > out

# A named file's folder needn't be listable.
chmod 100 t/a/closed
$restricted "$PROGRAM" free t/a/closed/f > out
