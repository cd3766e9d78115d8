{
  "machines": [
    {
      "name": "Thomas 1850",
      "kind": "original",
      "substitutes": ["Thomas replica", "Thomas 1865"],
      "parts": [
        {
          "name": "carry lever",
          "rest_days": 14,
          "allowances": [{ "measure": "turns", "limit": 500, "window_days": 365 }]
        },
        {
          "name": "case",
          "allowances": [
            { "measure": "travel", "limit": 1000, "window_days": 730 },
            { "measure": "handling", "limit": 600, "window_days": 30 }
          ]
        },
        {
          "name": "manual",
          "is_paper": true,
          "allowances": [{ "measure": "light", "limit": 12000, "window_days": 365 }]
        }
      ],
      "booked": [{ "dates": "2026-10-12/2026-10-13", "takes": "machine", "turns_per_day": 150 }]
    },
    {
      "name": "Thomas 1865",
      "kind": "original",
      "parts": [
        {
          "name": "stepped drum",
          "rest_days": 7,
          "allowances": [{ "measure": "turns", "limit": 2000, "window_days": 365 }]
        }
      ]
    },
    { "name": "Thomas replica", "kind": "replica", "parts": [{ "name": "body" }] }
  ],
  "requests": [
    {
      "id": "gala", "rank": 1, "purpose": "demonstration", "machine": "Thomas 1850",
      "outing": { "dates": "2027-02-06", "takes": "machine", "turns_per_day": 200 }
    },
    {
      "id": "spring show", "rank": 2, "purpose": "exhibition", "machine": "Thomas 1850",
      "min_days": 21,
      "outing": { "dates": "2027-03-01/2027-04-30", "lux_hours_per_day": 400, "km_each_way": 320 }
    },
    {
      "id": "school visit", "rank": 3, "purpose": "demonstration", "machine": "Thomas 1850",
      "outing": { "dates": "2027-06-10", "takes": "machine", "turns_per_day": 80 }
    },
    {
      "id": "carry study", "rank": 4, "purpose": "research", "machine": "Thomas 1850",
      "requires": "original",
      "outing": {
        "dates": "2027-07-05/2027-07-09", "takes": "machine",
        "turns_per_day": 40, "handling_minutes_per_day": 90
      }
    },
    {
      "id": "film", "rank": 5, "purpose": "demonstration", "machine": "Thomas 1850",
      "requires": "this_machine",
      "outing": { "dates": "2027-04-05", "takes": "machine" }
    }
  ]
}
