#!/bin/sh
# Tests the output and exit codes of the built program, $PROGRAM. It runs in an empty folder.
set -eu

# Runs a command, saves what it prints in the files out and err, and checks its exit code.
expect_exit() {
  expected_code=$1
  shift
  code=0
  "$@" > out 2> err || code=$?
  if [ "$code" != "$expected_code" ]; then
    echo "$*: expected exit code $expected_code, but got $code: $(cat err)"
    exit 1
  fi
}

expect_text() {
  grep -qF -- "$2" "$1" || { echo "expected '$2' in $1, but got: $(cat "$1")"; exit 1; }
}

printf 'ᎣᏏᏲ = 1\nprint(ᎣᏏᏲ)\n' > clean.py
expect_exit 0 "$PROGRAM" clean.py
test ! -s out

printf 'CAT = 1\nᏟAT = 2\n' > twins.py
expect_exit 1 "$PROGRAM" twins.py
expect_text out 'twins.py:2:1: ᏟAT looks like CAT (line 1)'
expect_text out 'U+13DF CHEROKEE LETTER TLI'

# Both tools apply the patch, whatever the file's name and line endings, and change only the name.
git init -q .
for name in 'ᎠᎹ.py' 'lesson one.py' "$(printf 'odd\t"name.py')"; do
  for ending in '\n' '\r\n' '\r'; do
    lesson="\357\273\277CAT = 1${ending}print(%s, 'ᏟAT')  # ᏟAT ${ending}%s"
    printf "$lesson" CAT CAT > expected
    for apply in 'git apply' 'patch -s -p1'; do
      printf "$lesson" ᏟAT CᎪᎢ > "$name"
      expect_exit 1 "$PROGRAM" --patch "./$name"
      $apply < out 2> err
      cmp expected "$name"
      expect_exit 0 "$PROGRAM" "$name"
    done
  done
done

expect_exit 2 "$PROGRAM" missing
expect_text err 'no such file or folder'

expect_exit 0 "$PROGRAM" --help
expect_text out usage
