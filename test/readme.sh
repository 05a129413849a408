#!/bin/sh
# Runs the example in README.md against the built server, and compares the verdict that it shows.
set -eu
readme=$(dirname "$0")/../README.md
block() { sed -n "/^\`\`\`$1\$/,/^\`\`\`\$/p" "$readme" | grep -v '^```'; }

if ! command -v curl > /dev/null || ! command -v jq > /dev/null; then
  echo "The example needs curl and jq." > "$SKIP_FILE"
  exit 0
fi

timeout 120 "$PROGRAM" > server.log &
trap "kill $!" EXIT
curl -sf -o /dev/null --retry 20 --retry-connrefused --retry-delay 1 "$URL/healthz"

block sh | sed "s|^url=.*|url=$URL|" > example.sh
sh example.sh > printed
test "$(grep -c '^Trial ' printed)" = 20
grep -v '^Trial ' printed | jq '.suspects[0].probability |= (. * 1000 | round) / 1000' > verdict
block json | jq . | diff - verdict
