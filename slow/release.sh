#!/bin/sh
# Releases a clean clone of the last commit, as README.md says to, and starts that server on saved
# data. src/upgrade.tests says what's in the data. It takes some minutes, and needs git and curl.
set -eu
project=$(cd "$(dirname "$0")/.." && pwd)
work=$(mktemp -d)
server=
trap '[ -z "$server" ] || { kill "$server"; wait "$server" || :; }; rm -rf "$work"' EXIT

git clone --quiet "$project" "$work/clone"
cd "$work/clone"
stet release --verify --target x86_64-linux-gnu

export PORT="${PORT:-8097}"
url="http://127.0.0.1:$PORT"
mkdir -m 700 "$work/data"
cp test/before_releases/state.* "$work/data"
DATA="$work/data" DATA_THERE=1 SMTP=log timeout 60 out/main &
server=$!
curl --silent --fail --retry 20 --retry-connrefused --retry-delay 1 "$url/healthz" >/dev/null

# call WHO EXPORT ARGUMENTS
call() {
  curl --silent --show-error --fail --cookie "$work/$1" --cookie-jar "$work/$1" \
    --header "Origin: $url" --header "Idempotency-Key: $(od -An -N16 -tx8 /dev/urandom | tr -d ' ')" \
    --header "Content-Type: application/json" --data "$3" "$url/_calls/$2"
}

# expect WHO PATH WORDS
expect() {
  curl --silent --show-error --fail --cookie "$work/$1" --header "Accept: text/html" "$url$2" >"$work/page"
  grep --quiet --fixed-strings "$3" "$work/page" || { echo "$1's $2 doesn't say \"$3\""; exit 1; }
}

for rider in pat kit; do
  call $rider account/sign_in "{\"email\": \"$rider@example.com\", \"password\": \"a-password\"}"
  expect $rider / "Ride 3 of 6 · 8 stars so far"
  ids=$(call $rider tour_cards/mine {} | grep --only-matching '"id":"[^"]*","outing_id":"[^"]*"')
  call $rider tours/ready "{$ids, \"number\": 4}"
done

expect kit / "Kit is teaching Pat"
expect kit / "Orchard Lane · Stretch 1 of 12"
echo "The release runs the game on saved data."
