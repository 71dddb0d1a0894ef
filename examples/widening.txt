# A road that leaves a hill and crosses a hollow.
template ditched
  surface 3600 -72    # lane
  surface 1200 -48    # shoulder
  ditch 1800 -450     # down into the ditch
  ditch 600 0         # its bottom
  cut 1.5:1
  fill 3:1

template plain
  surface 3600 -72
  surface 1200 -48
  cut 1.5:1
  fill 3:1

station 0
  road 100000 ditched
  ground -15000 101900
  ground 0 101000
  ground 15000 100400

station 20000
  road 100200 ditched plain
  ground -15000 101700
  ground -2000 100400
  ground 15000 98300

station 40000
  road 100400 plain
  ground -15000 99600
  ground 15000 98500
