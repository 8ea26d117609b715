{"shapes": [
  {
    "name": "Wedge",
    "pieces": [
      {"polygon":1,"outer":[[-180000000,"10000000/3"],[-160000000,10000000],[-180000000,"50000000/3"]],"holes":[]},
      {"polygon":1,"outer":[[170000000,0],[180000000,"10000000/3"],[180000000,"50000000/3"],[170000000,20000000]],"holes":[]}
    ],
    "bbox": {"west":170000000,"south":0,"east":-160000000,"north":20000000},
    "area": "300000000000000",
    "explanation": [
      "Polygon 1: in the outer ring, the edge from 170°E 0° to 160°W 10°N goes 30° east, but a flat map would draw it going 330° west. It is cut at the seam, at latitude 10000000/3 (in millionths) on both sides.",
      "Polygon 1: in the outer ring, the edge from 160°W 10°N to 170°E 20°N goes 30° west, but a flat map would draw it going 330° east. It is cut at the seam, at latitude 50000000/3 (in millionths) on both sides.",
      "Polygon 1: the outer ring circles no pole.",
      "Polygon 1: it is drawn as 2 pieces, with 0 holes.",
      "The narrowest box is 30° wide, from 170°E east across the seam to 160°W, and from 0° to 20°N.",
      "The grid area is exactly 300000000000000 square millionths of a degree, before and after splitting."
    ]
  }
]}
