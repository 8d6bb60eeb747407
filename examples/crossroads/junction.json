{
  "stop_lines": [
    {
      "name": "S1",
      "ends": [
        {
          "x": -16.00,
          "y": 0.00
        },
        {
          "x": -16.00,
          "y": -7.00
        }
      ]
    },
    {
      "name": "S2",
      "ends": [
        {
          "x": 0.00,
          "y": -16.00
        },
        {
          "x": 4.00,
          "y": -16.00
        }
      ]
    },
    {
      "name": "S3",
      "ends": [
        {
          "x": 16.00,
          "y": 0.00
        },
        {
          "x": 16.00,
          "y": 7.00
        }
      ]
    },
    {
      "name": "S4",
      "ends": [
        {
          "x": 0.00,
          "y": 16.00
        },
        {
          "x": -4.00,
          "y": 16.00
        }
      ]
    }
  ],
  "movements": [
    {
      "name": "C1",
      "user": "car",
      "stop_line": "S1",
      "points": [
        {
          "x": -16.00,
          "y": -2.00
        },
        {
          "x": 15.00,
          "y": -2.00
        }
      ],
      "width": 3.00,
      "timing": {
        "overrun": 3.00,
        "length": 6.00,
        "clearing_speed": 10.00,
        "arriving_speed": 11.10
      }
    },
    {
      "name": "C2",
      "user": "car",
      "stop_line": "S2",
      "points": [
        {
          "x": 2.00,
          "y": -16.00
        },
        {
          "x": 2.00,
          "y": 15.00
        }
      ],
      "width": 3.00,
      "timing": {
        "overrun": 3.00,
        "length": 6.00,
        "clearing_speed": 10.00,
        "arriving_speed": 11.10
      }
    },
    {
      "name": "C3",
      "user": "car",
      "stop_line": "S3",
      "points": [
        {
          "x": 16.00,
          "y": 2.00
        },
        {
          "x": -15.00,
          "y": 2.00
        }
      ],
      "width": 3.00,
      "timing": {
        "overrun": 3.00,
        "length": 6.00,
        "clearing_speed": 10.00,
        "arriving_speed": 11.10
      }
    },
    {
      "name": "C4",
      "user": "car",
      "stop_line": "S4",
      "points": [
        {
          "x": -2.00,
          "y": 16.00
        },
        {
          "x": -2.00,
          "y": -15.00
        }
      ],
      "width": 3.00,
      "timing": {
        "overrun": 3.00,
        "length": 6.00,
        "clearing_speed": 10.00,
        "arriving_speed": 11.10
      }
    },
    {
      "name": "C5",
      "user": "car",
      "stop_line": "S1",
      "points": [
        {
          "x": -16.00,
          "y": -2.00
        },
        {
          "x": -14.00,
          "y": -2.00
        },
        {
          "x": 2.00,
          "y": -2.00
        },
        {
          "x": 2.00,
          "y": 15.00
        }
      ],
      "width": 3.00,
      "timing": {
        "overrun": 2.00,
        "length": 6.00,
        "clearing_speed": 7.00,
        "arriving_speed": 11.10
      }
    },
    {
      "name": "C6",
      "user": "car",
      "stop_line": "S2",
      "points": [
        {
          "x": 2.00,
          "y": -16.00
        },
        {
          "x": 2.00,
          "y": -12.00
        },
        {
          "x": 2.00,
          "y": -2.00
        },
        {
          "x": 15.00,
          "y": -2.00
        }
      ],
      "width": 3.00,
      "timing": {
        "overrun": 2.00,
        "length": 6.00,
        "clearing_speed": 7.00,
        "arriving_speed": 11.10
      }
    },
    {
      "name": "B1",
      "user": "bicycle",
      "stop_line": "S1",
      "points": [
        {
          "x": -16.00,
          "y": -5.50
        },
        {
          "x": 15.00,
          "y": -5.50
        }
      ],
      "width": 1.50,
      "timing": {
        "overrun": 1.00,
        "length": 2.00,
        "clearing_speed": 4.00,
        "arriving_speed": 5.00
      }
    },
    {
      "name": "B2",
      "user": "bicycle",
      "stop_line": "S3",
      "points": [
        {
          "x": 16.00,
          "y": 5.50
        },
        {
          "x": -15.00,
          "y": 5.50
        }
      ],
      "width": 1.50,
      "timing": {
        "overrun": 1.00,
        "length": 2.00,
        "clearing_speed": 4.00,
        "arriving_speed": 5.00
      }
    },
    {
      "name": "P1",
      "user": "pedestrian",
      "points": [
        {
          "x": -12.00,
          "y": -7.00
        },
        {
          "x": -12.00,
          "y": 7.00
        }
      ],
      "width": 3.00,
      "timing": {
        "overrun": 0.00,
        "length": 0.00,
        "clearing_speed": 1.20,
        "arriving_speed": 1.50
      }
    },
    {
      "name": "P2",
      "user": "pedestrian",
      "points": [
        {
          "x": 5.00,
          "y": -12.00
        },
        {
          "x": -5.00,
          "y": -12.00
        }
      ],
      "width": 3.00,
      "timing": {
        "overrun": 0.00,
        "length": 0.00,
        "clearing_speed": 1.20,
        "arriving_speed": 1.50
      }
    },
    {
      "name": "P3",
      "user": "pedestrian",
      "points": [
        {
          "x": 12.00,
          "y": 7.00
        },
        {
          "x": 12.00,
          "y": -7.00
        }
      ],
      "width": 3.00,
      "timing": {
        "overrun": 0.00,
        "length": 0.00,
        "clearing_speed": 1.20,
        "arriving_speed": 1.50
      }
    },
    {
      "name": "P4",
      "user": "pedestrian",
      "points": [
        {
          "x": -5.00,
          "y": 12.00
        },
        {
          "x": 5.00,
          "y": 12.00
        }
      ],
      "width": 3.00,
      "timing": {
        "overrun": 0.00,
        "length": 0.00,
        "clearing_speed": 1.20,
        "arriving_speed": 1.50
      }
    }
  ],
  "yields": [
    {
      "movement": "C5",
      "to": "C1"
    },
    {
      "movement": "C5",
      "to": "C3"
    },
    {
      "movement": "C5",
      "to": "B2"
    },
    {
      "movement": "C5",
      "to": "P4"
    },
    {
      "movement": "C6",
      "to": "C2"
    },
    {
      "movement": "C6",
      "to": "P3"
    }
  ],
  "stages": [
    [
      "C1",
      "C3",
      "C5",
      "B1",
      "B2",
      "P2",
      "P4"
    ],
    [
      "C2",
      "C4",
      "C6",
      "P1",
      "P3"
    ]
  ]
}
