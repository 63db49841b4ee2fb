# What the scripts in this folder share. They read it in with `.`. It doesn't begin with #!, since it
# would then be run as a test.

# Runs the built program, and saves what it prints in the file out. Takes the seconds of processor
# time that it may have, and then a show and its options.
run_within() {
  seconds=$1
  shift
  (ulimit -t "$seconds" && exec "$PROGRAM" "$@" > out) || { echo "$*: failed, or took too long"; exit 1; }
}

# Takes a pattern that some line has to match, and the file to look in if that isn't out.
expect_line() {
  file=${2:-out}
  grep -qE -- "$1" "$file" || { echo "expected '$1' in $file, but got: $(head -50 "$file")"; exit 1; }
}

# Writes the show in this file with the mishaps on standard input, which have commas between them.
# They go in place of the file's first line, so that has to be the opening brace alone, and the show
# can't have mishaps of its own.
with_mishaps() {
  [ "$(head -1 "$1")" = '{' ] || { echo "$1: the first line has to be { alone" >&2; exit 1; }
  echo '{"mishaps": ['
  cat
  echo '],'
  tail -n +2 "$1"
}
