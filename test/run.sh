#!/bin/sh
# Tests the output and exit codes of the built program, $PROGRAM. It runs in an empty folder.
set -eu

# Runs a command, saves what it prints in the files out and err, and checks its exit code.
expect_exit() {
  expected_code=$1
  shift
  code=0
  "$@" > out 2> err || code=$?
  if [ "$code" != "$expected_code" ]; then
    echo "$*: expected exit code $expected_code, but got $code: $(cat err)"
    exit 1
  fi
}

expect_text() {
  grep -qF -- "$2" "$1" || { echo "expected '$2' in $1, but got: $(cat "$1")"; exit 1; }
}

listing() { (cd "$1" && find . -printf '%p %y %l\n' | LC_ALL=C sort); }

expect_same_tree() {
  listing "$1" > first
  listing "$2" > second
  diff first second
  diff -r "$1" "$2"
}

# Makes a healthy release in the folder $1, with the version $2.$3.
release() {
  mkdir -p "$1/lib" "$1/include/lapack-$2.$3" "$1/share/doc"
  seq "$2" 100000 > "$1/lib/libblas.so.$2.$3.0"
  ln -s "libblas.so.$2.$3.0" "$1/lib/libblas.so.$2"
  ln -s "libblas.so.$2" "$1/lib/libblas.so"
  ln -s lib "$1/lib64"
  echo "header $2" > "$1/include/lapack-$2.$3/lapack.h"
  ln -s "lapack-$2.$3" "$1/include/lapack"
  ln -s lapack/lapack.h "$1/include/lapack.h"
  echo license > "$1/LICENSE"
  ln -s ../../LICENSE "$1/share/doc/COPYING"
}

release old 3 11
release healthy 4 0

# Links that became copies. Names settle some, and the older release settles the rest.
cp -RL healthy copied
cp -R copied untouched
expect_exit 1 "$PROGRAM" --dry-run copied
expect_text out 'doubtful lib: only the contents match'
expect_same_tree copied untouched
expect_exit 1 "$PROGRAM" copied
expect_exit 0 "$PROGRAM" --older old copied/
expect_same_tree copied healthy

# Links that became path files, in a tree that's named through a link.
cp -R healthy stubs
for link in $(find stubs -type l); do
  target=$(readlink "$link")
  rm "$link"
  printf %s "$target" > "$link"
done
ln -s stubs shortcut
expect_exit 0 "$PROGRAM" shortcut --older old
expect_same_tree stubs healthy

# Names that aren't UTF-8 or are as long as can be, a hard link, and a pipe that mustn't be opened.
mkdir odd
mkfifo odd/pipe
latin=$(printf 'caf\351 -x')
long=$(printf '%0250d' 0 | tr 0 n)
echo one > "odd/$latin.so.1"
printf %s "$latin.so.1" > "odd/$latin.so"
echo two > "odd/$long.so.1"
ln "odd/$long.so.1" "odd/$long.so"
(cd odd && "$PROGRAM" . > ../out)
[ "$(readlink "odd/$latin.so")" = "$latin.so.1" ]
[ "$(readlink "odd/$long.so")" = "$long.so.1" ]

# A copy that's still being written stays.
mkdir busy
echo blas | tee busy/liba.so > busy/liba.so.1
expect_exit 2 "$PROGRAM" busy 3>> busy/liba.so
expect_text err 'nothing was changed'
[ ! -L busy/liba.so ]
[ ! -e busy/.relink-work ]

# A setuid copy stays, and so does one whose original is someone else's, which only root can set up.
mkdir rights
echo tool | tee rights/tool > rights/tool-1.2
chmod 4755 rights/tool
chmod 755 rights/tool-1.2
expect_exit 1 "$PROGRAM" rights
expect_text out 'doubtful tool: it would run with other rights'
echo key | tee rights/key > rights/key-1.2
chmod 600 rights/key rights/key-1.2
if chown 4321 rights/key 2> err; then
  expect_exit 1 "$PROGRAM" rights
  expect_text out "doubtful key: the original's permissions allow less"
fi

# However a tree is named, it's repaired in full, or else left as it was if the name needs `v`.
mkdir -p whole/v/d whole/v-1.2/d other/w
echo blas | tee whole/v/d/x > whole/v-1.2/d/x
for name in named/v/.. named/v/d/../../ named/v/../../named named/v/../v-1.2/.. \
    named/. ./named// named/v-1.2/.. named/v-1.2/d/../.. other/w/../../named "$PWD/named"; do
  rm -rf named
  cp -R whole named
  case $name in
    named/v/*)
      expect_exit 2 "$PROGRAM" "$name"
      expect_text err 'nothing was changed'
      expect_same_tree named whole
      ;;
    *)
      expect_exit 0 "$PROGRAM" "$name"
      [ "$(readlink named/v)" = v-1.2 ]
      [ ! -e named/.relink-work ]
      ;;
  esac
done

# Decisions can name what isn't UTF-8, and can come from a pipe.
mkdir decided
echo terms | tee decided/COPYING > "decided/$latin"
printf 'link %s -> COPYING\r\n' "$latin" > decisions
cat decisions | expect_exit 0 "$PROGRAM" decided --dry-run --decisions /dev/fd/3 3<&0 < /dev/null
expect_text out '1 link to rebuild'
expect_exit 0 "$PROGRAM" decided --decisions decisions
[ "$(readlink "decided/$latin")" = COPYING ]

# A starter file has a name's own bytes, and can go to a pipe.
mkdir doubted
echo terms | tee doubted/COPYING > "doubted/$latin"
"$PROGRAM" doubted --dry-run --starter /dev/fd/3 3>&1 > out | cat > piped
expect_exit 1 "$PROGRAM" doubted --starter starter
cmp starter piped
LC_ALL=C sed '$s/^#//' starter > chosen
expect_exit 0 "$PROGRAM" doubted --decisions chosen
[ "$(readlink "doubted/$latin")" = COPYING ]

# A stream that the shell has sent to a file is written as a pipe is, whatever that file holds.
ln -s /dev/stdout to_stdout
for stream in /dev/stdout /dev/stderr /dev/fd/1 /proc/self/fd/2 to_stdout; do
  echo mine > log
  "$PROGRAM" untouched --dry-run --starter "$stream" >> log 2>&1 || [ $? = 1 ]
  [ "$(head -n 1 log)" = mine ]
  expect_text log '#keep lib64'
done
expect_exit 1 "$PROGRAM" untouched --dry-run --starter /dev/fd/3 3> log
expect_text log '#keep lib64'
expect_exit 1 "$PROGRAM" untouched --dry-run --starter /dev/null

# A file that's no starter stays, even if it's too large to read.
truncate -s 100G huge
expect_exit 2 "$PROGRAM" untouched --starter huge
expect_text err "relink: can't write huge: "
rm huge

# No link is made if it can't be written, as on a full disk or through a link to the older release.
ln -s old/starter broken
for file in /dev/full broken; do
  expect_exit 2 "$PROGRAM" untouched --older old --starter "$file"
  expect_text err "$file"
  [ ! -s out ]
  [ -z "$(find untouched -type l)" ]
done
[ ! -e old/starter ]

expect_exit 2 "$PROGRAM" missing
expect_text err 'no such file or folder'

expect_exit 0 "$PROGRAM" --help
expect_text out usage
