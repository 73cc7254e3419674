#!/bin/sh
# Releases programs that rely on the package's claims, each in a new project that has only what
# `stet add` gives it, and checks what they print. It takes several minutes, so the gate doesn't run
# it. Run it after any change to core/, or to the version of Stet. Name programs to try just those.
set -eu

package=$(cd "$(dirname "$0")/.." && pwd)
work=$(mktemp -d)
trap 'rm -rf "$work"' EXIT

# The programs aren't .stet files, so that they aren't part of this project.
source_of() {
  if [ "$1" = readme_run ]; then
    printf 'must only panic explicitly\n\n'
    sed -n '/^## Following a run/,/^```$/p' "$package/README.md" | sed '1,/^```stet$/d; $d'
  else
    cat "$package/slow/importers/$1.txt"
  fi
}

# With --fresh, no proof comes from this machine's cache.
release() {
  stet new "$work/$1" tool empty && cd "$work/$1" && stet add "$package" local/orders &&
    source_of "$1" > src/main.stet && stet release --fresh &&
    out/main | diff "$package/slow/importers/$1.expected" -
}

[ $# -gt 0 ] || set -- terminates readme_run own_claim every_claim
status=0
for name; do
  if (release "$name") > "$work/$name.log" 2>&1; then
    echo "$name: released"
  else
    cat "$work/$name.log"
    echo "$name: FAILED"
    status=1
  fi
done

exit $status
