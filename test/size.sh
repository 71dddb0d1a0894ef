#!/bin/sh
set -eu
# Runs the built program on far more data than a county road has.

# 100 km of road over rough ground, which gives nearly every area its own denominator.
awk 'BEGIN {
  print "template t\nsurface 4800 -120\nditch 1800 -450\nditch 600 0\ncut 1.5:1\nfill 3:1"
  for (station = 0; station < 5000; station++) {
    print "station", station * 20000
    print "road 100000 t"
    for (point = -10; point <= 10; point++)
      print "ground", point * 2000 + int(rand() * 1500), 99000 + int(rand() * 2000)
  }
}' > long
"$PROGRAM" long > out
grep -q total out

# The exact total is very long, and mustn't make the other rows long too.
"$PROGRAM" --exact long > out
grep -q total out
[ "$(wc -c < out)" -lt 10000000 ]

# The long road's plan. Nothing limits a haul, so it can't both waste and borrow.
"$PROGRAM" --haul long > out
grep total out | awk 'NR == 2 { ok = $3 > 0 && $3 == $4 && $5 * $6 == 0 } END { exit !ok }'

# Level sections 10 m apart, with 10 m2 of cut and 4.75 m2 of fill by turns. Each of the 5,000
# stretches holds 50 m3 of cut and 23.75 m3 of fill.
awk 'BEGIN {
  print "template t\nsurface 4000 0\ncut 2:1\nfill 3:1"
  for (station = 0; station <= 5000; station++) {
    height = station % 2 ? -500 : 1000
    print "station", station * 10000
    print "road 0 t\nground -10000", height, "\nground 10000", height
  }
}' > level
"$PROGRAM" level > out
grep -qx ' *total  *250000.000  118750.000' out

# One section 100 km wide, over ground that zigzags 1 m above and below it. Each meter holds
# a quarter of a square meter of cut, and as much fill. Each side slope adds 1/8 of cut.
awk 'BEGIN {
  print "template t\nsurface 50000000 0\ncut 1:2\nfill 3:1\nstation 0\nroad 0 t"
  for (point = -50001; point <= 50001; point++)
    print "ground", point * 1000, point % 2 ? -1000 : 1000
}' > wide
"$PROGRAM" wide > out
grep -qF ' 25000.250  25000.000' out

# A ditch of 300,000 pieces, each 1 m above its own segment of the ground. Without it, the road is
# 8 m wide and has 10 m2 of fill.
awk 'BEGIN {
  print "template t\nsurface 4000 0\ncut 2:1\nfill 2:1"
  for (piece = 0; piece < 300000; piece++) print "ditch 1000 0"
  print "station 0\nroad 1000 t"
  for (point = -300004; point <= 300004; point++) print "ground", point * 1000, 0
}' > shelf
timeout 10 "$PROGRAM" shelf > out
grep -qx ' *0  0.000  10.000' out

# 500 stations that leave a rough hill for a rough hollow, so that most hauls depend on most stations.
awk 'BEGIN {
  print "shrink 13\nreach 4000000"
  print "template t\nsurface 4800 -120\nditch 1800 -450\nditch 600 0\ncut 1.5:1\nfill 3:1"
  for (station = 0; station < 500; station++) {
    print "station", station * 20000 + int(rand() * 9000)
    print "road", station < 250 ? 99600 : 100700, "t"
    for (point = -40; point <= 40; point++)
      print "ground", point * 500 + int(rand() * 400), 99000 + int(rand() * 2000)
  }
}' > hill
timeout 10 "$PROGRAM" --haul --exact hill > out
[ "$(sed -n '/^Hauls/,$p' out | wc -l)" -gt 250 ]

# Level sections 10 m apart: 1,000 with 10 m2 of cut, one with none, and 1,000 with 10 m2 of fill.
# Each side has 999 stretches of 100 m3 and one of 50 m3, whose centroid is 5,002,498.7 mm out.
awk 'BEGIN {
  print "template t\nsurface 4000 0\ncut 2:1\nfill 2:1"
  for (station = -1000; station <= 1000; station++) {
    height = station < 0 ? 1000 : station == 0 ? 0 : -1000
    print "station", station * 10000
    print "road 0 t\nground -10000", height, "\nground 10000", height
  }
}' > step
"$PROGRAM" --haul step > out
tail -n 1 out | grep -qx ' *total  *10004997  99950.000'
