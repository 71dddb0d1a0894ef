Stakes (mm)
station  side   slope  offset  elevation
      0  left   cut     10500     101630
      0  right  cut      9014     100639
  20000  left   cut      9476     101148
  20000  right  fill     7279      99254
  40000  left   fill     7649      99330
  40000  right  fill     9539      98700

Areas (m2)
station     cut    fill
      0  21.800   0.000
  20000   5.229   2.056
  40000   0.000  17.303

Volumes (m3)
 from     to      cut     fill
    0  20000  270.290   20.563
20000  40000   52.288  193.597
total         322.577  214.159
