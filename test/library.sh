#!/bin/sh
# Adds the library to a new project, as README.md says to, and gets a quote from it there.
set -eu

library=$(cd "$(dirname "$0")/.." && pwd)
work=$(mktemp -d)
trap 'rm -rf "$work"' EXIT

stet new "$work/office" tool empty
cd "$work/office"
stet add "$library" trust/promise
cp "$library/examples/hana.json" src/

cat > src/main.stet <<'STET'
import time { Date }
import trust/promise { Graduate, Money }

const hana: [u8] = embed "hana.json"

fn quote(record: [u8], today: Date) -> Money {
  promise.assess(Graduate.from_json(record), today).price
}

fn main() { Console.print("{quote(hana, Date.read("2027-01-09") else panic("it's a date"))}") }
STET

price=$(stet run)
[ "$price" = 15567.12 ] || { echo "expected a quote of 15567.12, but got: $price"; exit 1; }
