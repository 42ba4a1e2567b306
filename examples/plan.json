{
  "lots": [
    {
      "name": "RB-1", "strain": "rainbow", "fertility": "sterile",
      "certificates": [
        {"disease": "IPN", "issued": "2027-01-01", "expires": "2027-12-31"},
        {"disease": "whirling disease", "issued": "2027-01-01", "expires": "2027-12-31"}
      ]
    },
    {
      "name": "RB-2", "strain": "rainbow", "fertility": "fertile",
      "certificates": [
        {"disease": "IPN", "issued": "2026-05-01", "expires": "2027-04-30"},
        {"disease": "whirling disease", "issued": "2027-01-01", "expires": "2027-12-31"}
      ]
    }
  ],
  "mixes": [{"name": "Raceway 4", "of": ["RB-1", "RB-2"]}],
  "releases": [
    {"lot": "RB-1", "reach": "Upper Alder", "date": "2027-04-15"},
    {"lot": "RB-2", "reach": "Reservoir", "date": "2027-04-15"},
    {"lot": "Raceway 4", "reach": "Upper Alder", "date": "2027-05-15"}
  ]
}
