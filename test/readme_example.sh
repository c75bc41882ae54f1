#!/bin/sh
# Runs README.md's example on the built server, just as it's written there.
set -e
if ! command -v curl >/dev/null || ! date -d '+1 second' >/dev/null 2>&1; then
  echo 'The example needs curl and GNU date.' >"$SKIP_FILE"
  exit 0
fi

sed -n '/^```sh$/,/^```$/p' "$(dirname "$0")/../README.md" | grep -v '^```' >example.sh

"$PROGRAM" >/dev/null &
server=$!
trap 'kill $server; wait $server' EXIT
curl -sS --retry 30 --retry-delay 1 --retry-connrefused "$URL/healthz" >/dev/null 2>&1

sh -e example.sh | tee printed
grep -q '"message":"Made it to Rome, and the finish!"' printed
grep -q '{"phase":"over","travelers":\[{"rank":1,"traveler":"Fogg","agent":"ann"' printed
