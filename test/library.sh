#!/bin/sh
# Adds the library to another project, as a user would, and calls it from there.
set -eu

project=$(cd "$(dirname "$0")/.." && pwd)
stet new office tool empty
cd office
stet add "$project" broker/ncd
cp "$project/examples/insurers.json" "$project/examples/client.json" src/

cat > src/main.stet <<'END'
import json
import time { Date }
import broker/ncd { History }

const insurers_json: [u8] = embed "insurers.json"
const client_json: [u8] = embed "client.json"

fn main() {
  client = json.decode_strict<History>(client_json)
  date = Date { year: 2027, month: 1, day: 7 }
  for car in ncd.compare(ncd.parse_insurers(insurers_json), client, date) {
    for standing in car.standings {
      Console.print("{car.vehicle}, {standing.insurer}: {standing.worst.level} to {standing.best.level}")
    }
  }
}
END

stet run src/main.stet > out
diff - out <<'END'
Golf, Harbour Mutual: 5 to 5
Golf, Kestrel Direct: 4 to 7
Golf, Plain Cover: 0 to 3
Mini, Harbour Mutual: 2 to 2
Mini, Kestrel Direct: 4 to 4
Mini, Plain Cover: 2 to 2
END
