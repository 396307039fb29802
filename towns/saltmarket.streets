# A small harbour town, to drive in or to copy for a town of your own.
town: Saltmarket

# Each junction has a name of your choice, and its metres east and north of any fixed point.
junction a: 0 360
junction b: 300 360
junction c: 600 360
junction d: 900 360
junction e: 0 180
junction f: 300 180
junction g: 600 180
junction h: 900 180
junction i: 0 0
junction j: 300 0
junction k: 600 0

# A street lists its junctions in order. One-way traffic runs from the first to the last.
street Abbey Road: a b c d
street High Street: e f g h
street The Quay: i j k
street West Wall: a e i
one-way Mill Lane: b f j
one-way Fish Street: k g c
street Kiln Hill: d h
street Rope Walk: k h

# A car that comes from f to g can't go on to c.
no-turn: f g c

landmark Station: a
landmark Hospital: d
landmark Market: f
landmark Ferry: k
