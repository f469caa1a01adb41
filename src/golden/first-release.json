{
  "trek": {
    "title": "New trek",
    "carriers": [
      [
        1,
        {
          "name": "Rosa",
          "kind": "person",
          "limit": 12000
        }
      ]
    ],
    "items": [
      [
        1,
        {
          "name": "Stove",
          "kind": "gear",
          "grams": 900
        }
      ]
    ],
    "days": [
      {
        "id": 1,
        "title": "First day",
        "packing": {
          "spots": [
            [
              1,
              {
                "hook": {
                  "on": [
                    1,
                    "top"
                  ]
                },
                "bags": []
              }
            ]
          ]
        },
        "parties": [
          [
            1,
            {
              "name": "Mules",
              "route": {
                "from": "Trailhead",
                "start": 480,
                "speed": 4000,
                "stops": []
              }
            }
          ],
          [
            2,
            {
              "name": "Cook",
              "route": {
                "from": "Trailhead",
                "start": 480,
                "speed": 4500,
                "stops": []
              }
            }
          ],
          [
            3,
            {
              "name": "Walkers",
              "route": {
                "from": "Trailhead",
                "start": 480,
                "speed": 3000,
                "stops": []
              }
            }
          ]
        ],
        "party_of": [
          [
            1,
            1
          ]
        ],
        "needs": []
      },
      {
        "id": 2,
        "title": "Rest",
        "packing": {
          "spots": [
            [
              1,
              {
                "hook": {
                  "on": [
                    1,
                    "top"
                  ]
                },
                "bags": []
              }
            ]
          ]
        },
        "parties": [
          [
            1,
            {
              "name": "Mules",
              "route": {
                "from": "Trailhead",
                "start": 480,
                "speed": 4000,
                "stops": []
              }
            }
          ],
          [
            2,
            {
              "name": "Cook",
              "route": {
                "from": "Trailhead",
                "start": 480,
                "speed": 4500,
                "stops": []
              }
            }
          ],
          [
            3,
            {
              "name": "Walkers",
              "route": {
                "from": "Trailhead",
                "start": 480,
                "speed": 3000,
                "stops": []
              }
            }
          ]
        ],
        "party_of": [
          [
            1,
            1
          ]
        ],
        "needs": []
      }
    ]
  },
  "approved_days": [
    2
  ],
  "checksum": "62178c5470dcd3da1b880cb60c9dd78a9bc9f6e345f3929cdcca4d81f6b1e8aa"
}
