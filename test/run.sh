#!/bin/sh
# Runs the built program, $PROGRAM, on a real disk. It starts in an empty folder.
set -eu

# Runs the program, saves what it prints in the files out and err, and checks its exit code.
expect_exit() {
  expected_code=$1
  shift
  code=0
  "$PROGRAM" "$@" > out 2> err || code=$?
  if [ "$code" != "$expected_code" ]; then
    echo "$*: expected exit code $expected_code, but got $code: $(cat err)"
    exit 1
  fi
}

expect_line() {
  tr -s ' ' < out | sed 's/^ //' | grep -qxF -- "$1" || {
    echo "expected the line '$1', but got: $(cat out)"
    exit 1
  }
}

allocated() { echo $(($(stat -c %b "$1") * 512)); }

# A sparse file takes the blocks that it has, and not its length.
mkdir -p t/old t/new
truncate -s 1G t/old/sparse
head -c 100000 /dev/urandom > t/old/data
ln t/old/data t/new/data
sync t/old/data
private=$(($(allocated t/old) + $(allocated t/old/sparse)))
shared=$(allocated t/old/data)
expect_exit 0 survey --bytes t
expect_line "$private $shared $((private + shared)) t/old"
whole=$(du -sB1 t | cut -f1)
expect_line "$whole 0 $whole t"

# A pipe isn't opened, a loop of symbolic links isn't followed, and odd names are escaped.
mkdir -p "odd/$(printf 'two\nlines\377')"
mkfifo odd/pipe
ln -s loop odd/loop
expect_exit 0 survey odd
grep -qF "\$'odd/two\\nlines\\xff'" out

# The folder that's named may itself be a symbolic link.
ln -s t alias
expect_exit 0 survey --bytes alias
expect_line "$whole 0 $whole alias"

# But removing one would free nothing behind it, so it can't be selected.
expect_exit 2 free alias
grep -qF 'symbolic link' err

expect_exit 0 free --bytes t/old t/old/../old
expect_line "Would be freed: $private"
expect_line "Would be kept: $shared"
expect_line "kept by ./t/new/data"

# The folders may be anywhere, and --search may be repeated.
top=$PWD
(cd odd && expect_exit 0 free ../t/old -s "$top/t/new" -s . && expect_line "kept by $top/t/new/data")

# So may a file, though package.stet doesn't let its folder be read. It's one link by any path.
(cd odd && expect_exit 0 free -b ../t/old/data "$top/alias/old/data" -s ../t/new \
  && expect_line "Would be kept: $shared" && expect_line "$shared ../t/old/data")
(cd odd && expect_exit 0 free -b ../t/old/data "$top/t/new/data" \
  && expect_line "Would be freed: $shared")

# Its name needn't be UTF-8.
mkdir raw
raw=$(printf 'raw/\377')
echo x > "$raw"
ln "$raw" outside
sync outside
expect_exit 0 free -b "$raw" raw
expect_line "Would be kept: $(allocated outside)"

# Nothing else can be named, and a pipe isn't waited for.
ln -s outside latest
python3 -c 'import socket; socket.socket(socket.AF_UNIX).bind("socket")'
for refused in latest odd/pipe socket /dev/null outside/; do
  for command in free plan; do
    expect_exit 2 "$command" outside "$refused"
    [ ! -s out ]
    grep -qF "wouldfree: $refused: " err
  done
done

# The Remove line has real paths where it needs them, from the root unless they're below here.
mkdir mon store
head -c 40960 /dev/urandom > mon/img
sync mon/img
ln mon/img store/img
ln -s ../store mon/store
real_top=$(pwd -P)
expect_exit 0 plan mon mon/store/img --need 40K
expect_line "Remove: mon store/img"
(cd mon && expect_exit 0 plan ../store img --need 40K && expect_line "Remove: $real_top/store img")
(cd mon && expect_exit 0 plan . --need 1 && expect_line "Remove: $real_top/mon")

# A real path of over 4,096 bytes can't be worked out, which matters only if the line needs it.
name=$(printf '%0200d' 0)
below=$(printf "/$name%.0s" $(seq 19))
mkdir "$name"
(cd "$name" && mkdir -p "$name$below" && ln -s "$name" link \
  && expect_exit 2 plan "link$below" --need 1 && [ ! -s out ] && grep -qF "link$below: " err \
  && expect_exit 1 plan "$name$below" --need 1 && expect_line "Remove: $name$below")

# A report that can't be written is an error, whether it's lost at its end or on the way.
expect_lost_output() {
  code=0
  "$PROGRAM" "$@" > /dev/full 2> err || code=$?
  if [ "$code" != 3 ] || ! grep -q '^wouldfree: the report was cut short: ' err; then
    echo "$*: expected exit code 3 and a reason, but got $code: $(cat err)"
    exit 1
  fi
}

mkdir long
(cd long && mkdir $(seq -f '%0200g' 2000))
expect_lost_output survey t
expect_lost_output survey long
expect_lost_output free t/old --search t
expect_lost_output free t/old --search missing  # This would otherwise exit with 1.
expect_lost_output plan long/*
expect_lost_output plan t --need 1T  # And this with 4.

expect_exit 2 survey missing
expect_exit 0 --help
