Stakes (mm)
station  side   slope  offset  elevation
      0  left   fill    10440      98000  ditch left out
      0  right  fill    10440      98000  ditch left out
  20000  left   fill     7440      99000  ditch left out
  20000  right  fill     7440      99000  ditch left out

Areas (m2)
station    cut    fill
      0  0.000  29.314
  20000  0.000  11.434

Volumes (m3)
 from     to    cut     fill
    0  20000  0.000  407.472
total         0.000  407.472
