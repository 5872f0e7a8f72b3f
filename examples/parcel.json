{
  "width": 100,
  "height": 60,
  "codes": [
    {"kind": "square", "data": "{tracking}|{postcode}|{weight}", "box": {"x": 71, "y": 2, "width": 27, "height": 27}},
    {"kind": "bar", "data": "{tracking}", "box": {"x": 2, "y": 39, "width": 96, "height": 14}}
  ],
  "texts": [
    {"text": "{name}", "size": 5.5, "box": {"x": 4, "y": 4, "width": 92, "height": 7}},
    {"text": "{address} {postcode}\n\n{note}", "size": 3, "box": {"x": 4, "y": 12, "width": 92, "height": 26}},
    {"text": "{tracking}", "size": 3, "align": "center", "box": {"x": 4, "y": 54, "width": 92, "height": 5}}
  ]
}
