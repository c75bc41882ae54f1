#!/bin/sh
# Races three travelers around world.json on a running server, at a day a second. They share an
# itinerary, and differ in what they do about a missed connection. It needs curl and GNU date.
set -e
url=${URL:-http://127.0.0.1:8080}

field() { sed -E "s/.*\"$1\":\"([^\"]*)\".*/\1/"; }

call() { # METHOD PATH [BODY]
  curl -sS --fail-with-body -X "$1" "$url$2" -H "Authorization: Bearer $token" ${3:+--json "$3"}
}

join() {
  token=$(curl -sS "$url/join" --json "{\"name\":\"$1$$\",\"password\":\"a long password\"}" | field token)
}

leg() { # SERVICE DAYS-FROM-TODAY
  printf '{"service":"%s","date":"%s"}' "$1" "$(date -u -d "+$2 days" +%F)"
}

itinerary="$(leg 'Channel Mole' 1),$(leg 'Baklava Express' 1),$(leg 'Monsoon Mail' 2),
  $(leg 'Pepper Packet' 4),$(leg 'Typhoon Dodger' 5),$(leg 'Yesterday Ferry' 7),
  $(leg 'Prairie Comet' 9),$(leg 'Atlantic Plodder' 10)"

enter() { # AGENT TRAVELER ACTION
  join "$1"
  call PUT "$race/entry" "{\"traveler\":\"$2\",\"itinerary\":[$itinerary],\"if_missed\":[{\"action\":\"$3\"}]}"
}

join olga
world=$(sed "s/START/$(date -u -d '+3 seconds' +%FT%TZ)/" "$(dirname "$0")/world.json")
race=/races/$(call POST /races "$world" | field id)

enter ann 'Patient Pat' wait
enter bo 'Hasty Hal' skip_stop
enter cy 'Lavish Lou' pay_more

echo 'They will be home in about 20 seconds.'
sleep 22
echo "Lavish Lou's postcards:"
call GET "$race/postcards" | grep -o '"message":"[^"]*"' | field message
echo 'The standings:'
call GET "$race/standings" | grep -oE '\{"(rank|traveler)"([^{}]|\{[^{}]*\})*\}'
