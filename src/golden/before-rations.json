{
  "trek": {
    "title": "Lake",
    "carriers": [
      [
        1,
        {
          "name": "Ana",
          "kind": "person",
          "limit": 7000
        }
      ]
    ],
    "items": [
      [
        1,
        {
          "name": "Rice",
          "kind": "food",
          "grams": 1000
        }
      ]
    ],
    "days": [
      {
        "id": 1,
        "title": "Up",
        "packing": {
          "spots": [
            [
              1,
              {
                "hook": {
                  "on": [
                    1,
                    "top"
                  ]
                },
                "bags": []
              }
            ]
          ]
        },
        "parties": [
          [
            1,
            {
              "name": "Walkers",
              "route": {
                "from": "Trailhead",
                "start": 480,
                "speed": 3000,
                "stops": [
                  {
                    "place": "Lake",
                    "meters": 6000,
                    "pause": 0
                  }
                ]
              }
            }
          ]
        ],
        "party_of": [
          [
            1,
            1
          ]
        ],
        "needs": [
          {
            "item": 1,
            "when": {
              "at_time": [
                "Lake",
                1140
              ]
            },
            "eaten": 300
          },
          {
            "item": 1,
            "when": {
              "on_arrival": [
                "Lake",
                1
              ]
            },
            "eaten": 0
          },
          {
            "item": 1,
            "when": {
              "all_day": 1
            },
            "eaten": 50
          }
        ]
      },
      {
        "id": 2,
        "title": "Rest",
        "packing": {
          "spots": [
            [
              1,
              {
                "hook": {
                  "on": [
                    1,
                    "top"
                  ]
                },
                "bags": []
              }
            ]
          ]
        },
        "parties": [
          [
            1,
            {
              "name": "Walkers",
              "route": {
                "from": "Lake",
                "start": 480,
                "speed": 3000,
                "stops": []
              }
            }
          ]
        ],
        "party_of": [
          [
            1,
            1
          ]
        ],
        "needs": []
      }
    ]
  },
  "approved_days": [
    1
  ],
  "checksum": "20cd6aaa7b3726436d6a7db26b36d1ec5e7a1af1c0f658b2c0d27c070630a6ab"
}
