{
  "items": ["queen", "twin", "base", "pillow"],
  "bundles": {
    "queen-set": {"queen": 1, "base": 1, "pillow": 2},
    "twin-set": {"twin": 1, "pillow": 1}
  },
  "warehouses": {
    "reno": {"time_zone": "America/Los_Angeles", "cutoff": "14:00", "closed": ["2027-07-05"]},
    "dallas": {"time_zone": "America/Chicago", "cutoff": "12:00"}
  },
  "depots": {
    "oakland": {
      "time_zone": "America/Los_Angeles",
      "postal_prefixes": ["941", "945", "946"],
      "trucks": [
        {"from": "reno", "days": ["mon", "thu"], "transit_days": 1},
        {"from": "dallas", "days": ["wed"], "transit_days": 5, "canceled": ["2027-11-24"]}
      ],
      "crew": {
        "week": {
          "tue": {"stops": 2, "collections": 1},
          "wed": {"stops": 2, "collections": 0},
          "sat": {"stops": 8, "collections": 4}
        },
        "dates": {"2027-12-25": {"stops": 0, "collections": 0}}
      }
    },
    "napa": {
      "time_zone": "America/Los_Angeles",
      "postal_prefixes": ["94558", "94559"],
      "trucks": [{"from": "reno", "days": ["thu"], "transit_days": 1}],
      "crew": {"week": {"fri": {"stops": 4, "collections": 0}}}
    }
  }
}
