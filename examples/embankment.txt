# A road that runs 2 m above flat ground, and then 1 m, so it needs no ditch.
template ditched
  surface 3600 -72
  surface 1200 -48
  ditch 1800 -450
  ditch 600 0
  cut 1.5:1
  fill 3:1

station 0
  road 100000 ditched
  ground -20000 98000
  ground 20000 98000

station 20000
  road 100000 ditched
  ground -20000 99000
  ground 20000 99000
