{"shapes": [{"name": "Wedge", "polygons": [
  {"outer": [[170000000,0], [-160000000,10000000], [170000000,20000000]]}
]}]}
