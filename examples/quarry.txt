# North quarry
A1: N30E 45SE
A2: 210 45SE L S60E 47  # slickensides
A3: 45/120 L 030 45
A4: N30E 45NE
A5: N0W 90
