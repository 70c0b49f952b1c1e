{
  "walkways": {
    "junctions": [
      {"name": "west", "floor": -1},
      {"name": "crossing", "floor": -1},
      {"name": "east", "floor": -1},
      {"name": "north", "floor": -1},
      {"name": "landing", "floor": -2},
      {"name": "gates", "floor": -2}
    ],
    "corridors": [
      {"id": 1, "from": "west", "to": "crossing", "length_cm": 4000},
      {"id": 2, "from": "crossing", "to": "east", "length_cm": 2000},
      {"id": 3, "from": "crossing", "to": "north", "length_cm": 3000},
      {"id": 4, "from": "landing", "to": "gates", "length_cm": 3000}
    ],
    "stairs": [
      {"from": "crossing", "to": "landing", "length_cm": 1200},
      {"from": "west", "to": "gates", "length_cm": 1000, "kind": "escalator", "one_way": true},
      {"from": "gates", "to": "east", "length_cm": 2000, "kind": "lift"}
    ],
    "exits": [
      {"id": 1, "at": "west"},
      {"id": 2, "at": "north", "step_free": true}
    ]
  },
  "points": [
    {"corridor": 1, "along_cm": 0, "heard": [[101, -58], [102, -76], [103, -83], [104, -88], [107, -89], [108, -89]]},
    {"corridor": 1, "along_cm": 500, "heard": [[101, -67], [102, -71], [103, -81], [104, -86], [105, -90], [107, -88], [108, -88], [109, -90], [204, -85]]},
    {"corridor": 1, "along_cm": 1000, "heard": [[101, -73], [102, -63], [103, -78], [104, -85], [105, -89], [106, -90], [107, -86], [108, -86], [109, -89], [204, -76]]},
    {"corridor": 1, "along_cm": 1500, "heard": [[101, -78], [102, -61], [103, -74], [104, -83], [105, -87], [106, -89], [107, -84], [108, -85], [109, -88], [203, -85], [204, -85]]},
    {"corridor": 1, "along_cm": 2000, "heard": [[101, -81], [102, -70], [103, -68], [104, -80], [105, -86], [106, -88], [107, -83], [108, -84], [109, -87], [203, -76]]},
    {"corridor": 1, "along_cm": 2500, "heard": [[101, -83], [102, -75], [103, -59], [104, -77], [105, -84], [106, -87], [107, -80], [108, -82], [109, -86], [202, -85], [203, -85]]},
    {"corridor": 1, "along_cm": 3000, "heard": [[101, -85], [102, -79], [103, -65], [104, -72], [105, -82], [106, -85], [107, -78], [108, -81], [109, -86], [202, -76]]},
    {"corridor": 1, "along_cm": 3500, "heard": [[101, -87], [102, -82], [103, -72], [104, -65], [105, -79], [106, -83], [107, -75], [108, -81], [109, -85], [201, -85], [202, -85]]},
    {"corridor": 1, "along_cm": 4000, "heard": [[101, -88], [102, -84], [103, -77], [104, -59], [105, -75], [106, -81], [107, -73], [108, -81], [109, -85], [201, -76]]},
    {"corridor": 2, "along_cm": 0, "heard": [[101, -88], [102, -84], [103, -77], [104, -59], [105, -75], [106, -81], [107, -73], [108, -81], [109, -85], [201, -76]]},
    {"corridor": 2, "along_cm": 500, "heard": [[101, -89], [102, -86], [103, -80], [104, -68], [105, -70], [106, -78], [107, -74], [108, -81], [109, -85], [201, -85]]},
    {"corridor": 2, "along_cm": 1000, "heard": [[101, -90], [102, -87], [103, -83], [104, -74], [105, -61], [106, -73], [107, -76], [108, -82], [109, -85]]},
    {"corridor": 2, "along_cm": 1500, "heard": [[102, -89], [103, -85], [104, -78], [105, -63], [106, -67], [107, -78], [108, -83], [109, -86]]},
    {"corridor": 2, "along_cm": 2000, "heard": [[102, -90], [103, -86], [104, -81], [105, -71], [106, -58], [107, -81], [108, -85], [109, -87]]},
    {"corridor": 3, "along_cm": 0, "heard": [[101, -88], [102, -84], [103, -77], [104, -59], [105, -75], [106, -81], [107, -73], [108, -81], [109, -85], [201, -76]]},
    {"corridor": 3, "along_cm": 500, "heard": [[101, -88], [102, -84], [103, -77], [104, -69], [105, -75], [106, -81], [107, -67], [108, -78], [109, -83], [201, -79]]},
    {"corridor": 3, "along_cm": 1000, "heard": [[101, -88], [102, -85], [103, -78], [104, -75], [105, -77], [106, -82], [107, -58], [108, -73], [109, -81], [201, -89]]},
    {"corridor": 3, "along_cm": 1500, "heard": [[101, -89], [102, -86], [103, -80], [104, -79], [105, -79], [106, -83], [107, -67], [108, -67], [109, -78]]},
    {"corridor": 3, "along_cm": 2000, "heard": [[101, -89], [102, -87], [103, -82], [104, -82], [105, -81], [106, -85], [107, -73], [108, -58], [109, -73]]},
    {"corridor": 3, "along_cm": 2500, "heard": [[101, -90], [102, -88], [103, -84], [104, -84], [105, -83], [106, -86], [107, -78], [108, -67], [109, -67]]},
    {"corridor": 3, "along_cm": 3000, "heard": [[101, -90], [102, -89], [103, -85], [104, -86], [105, -85], [106, -87], [107, -81], [108, -73], [109, -58]]},
    {"corridor": 4, "along_cm": 0, "heard": [[104, -77], [201, -58], [202, -73], [203, -81], [204, -85]]},
    {"corridor": 4, "along_cm": 500, "heard": [[103, -90], [104, -83], [201, -67], [202, -67], [203, -78], [204, -83]]},
    {"corridor": 4, "along_cm": 1000, "heard": [[103, -83], [104, -90], [201, -73], [202, -58], [203, -73], [204, -81]]},
    {"corridor": 4, "along_cm": 1500, "heard": [[103, -77], [201, -78], [202, -67], [203, -67], [204, -78]]},
    {"corridor": 4, "along_cm": 2000, "heard": [[102, -88], [103, -86], [201, -81], [202, -73], [203, -58], [204, -73]]},
    {"corridor": 4, "along_cm": 2500, "heard": [[102, -79], [201, -83], [202, -78], [203, -67], [204, -67]]},
    {"corridor": 4, "along_cm": 3000, "heard": [[102, -81], [201, -85], [202, -81], [203, -73], [204, -58]]}
  ]
}
