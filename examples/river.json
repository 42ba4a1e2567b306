{
  "reaches": [
    {"name": "Alder Headwaters"},
    {"name": "Upper Alder"},
    {"name": "Spring Creek"},
    {"name": "Mill Pool"},
    {"name": "Reservoir", "conditions": {"certificates": ["IPN"]}},
    {"name": "Tailwater"},
    {"name": "Quarry Pond"}
  ],
  "connections": [
    {
      "from": "Alder Headwaters", "to": "Upper Alder",
      "barrier": {"name": "Alder Falls", "upstream": "blocked"}
    },
    {"from": "Upper Alder", "to": "Mill Pool"},
    {
      "from": "Spring Creek", "to": "Mill Pool",
      "barrier": {"name": "Mill Weir", "upstream": "flood_only"}
    },
    {"from": "Mill Pool", "to": "Reservoir"},
    {
      "from": "Reservoir", "to": "Tailwater",
      "barrier": {"name": "High Dam", "upstream": "blocked"}
    },
    {
      "from": "Quarry Pond", "to": "Tailwater",
      "barrier": {"name": "Quarry Bank", "upstream": "blocked", "downstream": "blocked"}
    }
  ],
  "populations": [
    {
      "name": "Alder cutthroat", "strain": "cutthroat",
      "reaches": ["Alder Headwaters", "Spring Creek"],
      "conditions": {"certificates": ["whirling disease"]}
    }
  ]
}
