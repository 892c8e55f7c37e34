#!/bin/sh
# Designs a pit as deep as any in the world, on a survey of a million levels, and checks its total.
# Then it does the same with the most layers that a site may have, and again in round figures.
set -eu

awk '
  function oval(corners, east, north,    i, angle) {
    for (i = 0; i < corners; i++) {
      angle = 6.2831853 * i / corners
      printf "%s[%.3f, %.3f]", i ? ", " : "", east * cos(angle), north * sin(angle)
    }
  }

  BEGIN {
    printf "{\"floor\": {\"level\": -700, \"outline\": ["; oval(200, 300, 200); print "]},"
    printf "\"boundary\": {\"margin\": 50, \"outline\": ["; oval(500, 2400, 2400); print "]},"
    print "\"wall\": {\"step_height\": 15, \"slope_degrees\": 65, \"ledge_width\": 8},"
    print "\"road\": {\"width\": 30, \"one_in\": 10},"
    print "\"ground\": {\"south_west\": [-2500, -2500], \"spacing\": 5, \"levels\": ["
    for (row = 0; row <= 1000; row++) {
      printf "%s[", row ? "," : ""
      for (column = 0; column <= 1000; column++)
        printf "%s%.2f", column ? "," : "", 300 + 60 * sin(row / 70) * cos(column / 90)
      print "]"
    }
    print "]}}"
  }' > large.json

"$PROGRAM" large.json pit > out
tr -d , < out | awk '
  $2 == "to" { levels++; sum += $4 }
  $1 == "Total" { total = $2 }
  END { if (levels < 70 || sum != total) { print levels, "levels:", sum, "of", total; exit 1 } }'

awk '
  /^"road"/ {
    printf "\"layers\": ["
    for (i = 0; i < 20; i++) {
      printf "%s{\"name\": \"clay\", \"base\": %.3f, ", i ? ", " : "", 280 - 48.123 * i
      printf "\"step_height\": %d, \"slope_degrees\": %d, ", 8 + i % 7, 55 + i
      printf "\"ledge_width\": %d, \"one_in\": %d}", 4 + i % 5, 8 + i % 6
    }
    print "],"
  }
  { print }' large.json > layered.json

"$PROGRAM" layered.json pit > out
tr -d , < out | awk '
  $3 == "to" { layers++; sum += $6 }
  $1 == "Total" { total = $2 }
  END { if (layers != 21 || sum != total) { print layers, "layers:", sum, "of", total; exit 1 } }'

"$PROGRAM" layered.json pit --starts 1 --round 10000 > out
tr -d , < out | awk '
  $2 == "to" { levels += $4; dug_from[$1] = $4 }
  $3 == "to" {
    layers += $6
    own = 0
    for (base in dug_from) if ($2 <= base + 0 && base + 0 < $4) own += dug_from[base]
    if (own != $6) { print "the levels make", own, "for", $0; exit 1 }
  }
  ($2 == "to" || $3 == "to") && $NF % 10000 { unrounded++ }
  $1 == "Total" { total = $2 }
  END {
    if (!total || unrounded || levels != total || layers != total) {
      print levels, "and", layers, "of", total, "with", unrounded + 0, "rows unrounded"; exit 1
    }
  }'
