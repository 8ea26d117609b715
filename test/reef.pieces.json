{"shapes": [
  {
    "name": "Reef",
    "pieces": [
      {"polygon":1,"outer":[[-180000000,"10000000/3"],[-160000000,10000000],[-160000000,30000000],[-180000000,"110000000/3"]],"holes":[[[-170000000,18000000],[-170000000,22000000],[-168000000,18000000]]]},
      {"polygon":1,"outer":[[170000000,0],[180000000,"10000000/3"],[180000000,"110000000/3"],[170000000,40000000]],"holes":[[[172000000,18000000],[172000000,22000000],[174000000,18000000]]]}
    ],
    "bbox": {"west":170000000,"south":0,"east":-160000000,"north":40000000},
    "area": "892000000000000",
    "explanation": [
      "Polygon 1: in the outer ring, the edge from 170°E 0° to 160°W 10°N goes 30° east, but a flat map would draw it going 330° west. It is cut at the seam, at latitude 10000000/3 (in millionths) on both sides.",
      "Polygon 1: in the outer ring, the edge from 160°W 30°N to 170°E 40°N goes 30° west, but a flat map would draw it going 330° east. It is cut at the seam, at latitude 110000000/3 (in millionths) on both sides.",
      "Polygon 1: the outer ring circles no pole.",
      "Polygon 1: it is drawn as 2 pieces, with 2 holes.",
      "The narrowest box is 30° wide, from 170°E east across the seam to 160°W, and from 0° to 40°N.",
      "The grid area is exactly 892000000000000 square millionths of a degree, before and after splitting."
    ]
  }
]}
