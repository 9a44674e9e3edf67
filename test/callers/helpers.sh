# For scripts that try the package as a user would. They run in the package's folder.
set -eu

package=$PWD
work=$(mktemp -d)
trap 'rm -rf "$work"' EXIT
export STET_CACHE="$work/cache"

fail() {
  echo "FAILED: $*" >&2
  exit 1
}

# Runs stet, and only shows what it printed if it fails.
quietly() {
  stet "$@" > "$work/log" 2>&1 || { cat "$work/log" >&2; fail "stet $*"; }
}

# Enters a new project that has this program, on a machine that has never built the package.
new_caller() {
  cd "$work"
  rm -rf caller "$STET_CACHE"
  quietly new caller tool empty
  cd caller
  quietly add "$package" local/partial_dates
  printf '%s\n' "$1" > src/main.stet
}

# Takes a title, a program, and then each line that its release should print.
check_release() {
  echo "$1"
  new_caller "$2"
  shift 2
  quietly release
  out/main > "$work/printed"
  printf '%s\n' "$@" | diff - "$work/printed" || fail "the release printed something else"
}

# Takes a heading of README.md and a language, and prints the first such block under it.
readme_block() {
  sed -n "/^$1\$/,\$p" "$package/README.md" | sed "1,/^\`\`\`$2/d" | sed '/^```/,$d'
}

readme_example() { readme_block "$1" stet; }

# Prints a program whose main has these lines.
program_with() {
  echo 'import local/partial_dates { Account, Age, PartialDate }'
  printf '\nfn main() {\n'
  printf '%s\n' "$@" | sed 's/^/  /'
  echo '}'
}

# Each line has a call from README.md's tables, then " => ", and then how its answer prints.
calls=$package/test/callers/calls.txt

# Prints a program that makes the calls on these lines, and prints their answers.
program_that_calls() {
  program_with \
    'march = PartialDate(Account { year: "1923", month: "03" })' \
    'ides = PartialDate(Account { year: "1923", month: "03", day: "15" })' \
    'summer = PartialDate(Account { year: "1924", season: :summer })' \
    '_ = (march, ides, summer)' \
    "$(printf '%s\n' "$1" | sed 's/\(.*\) => .*/Console.print("{\1}")/')"
}
