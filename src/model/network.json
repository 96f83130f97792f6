{
  "horizon_days": 14,
  "items": ["queen", "twin", "base", "pillow"],
  "bundles": {
    "queen-set": {"queen": 1, "base": 1, "pillow": 2},
    "twin-set": {"twin": 1, "pillow": 1}
  },
  "warehouses": {
    "reno": {"time_zone": "America/Los_Angeles", "cutoff": "14:00", "closed": ["2027-03-11"]},
    "dallas": {"time_zone": "America/Chicago", "cutoff": "12:00"}
  },
  "depots": {
    "oakland": {
      "time_zone": "America/Los_Angeles",
      "postal_prefixes": ["941", "945"],
      "trucks": [
        {"from": "reno", "days": ["mon", "thu"], "transit_days": 1},
        {"from": "dallas", "days": ["wed"], "transit_days": 5}
      ],
      "crew": {
        "week": {
          "tue": {"stops": 2, "collections": 1},
          "wed": {"stops": 2, "collections": 0},
          "sat": {"stops": 8, "collections": 4}
        }
      }
    },
    "napa": {
      "time_zone": "America/Los_Angeles",
      "postal_prefixes": ["94558"],
      "trucks": [{"from": "reno", "days": ["thu"], "transit_days": 1}],
      "crew": {"week": {"fri": {"stops": 4, "collections": 0}}}
    },
    "austin": {
      "time_zone": "America/Chicago",
      "postal_prefixes": ["787"],
      "trucks": [
        {"from": "dallas", "days": ["fri"], "transit_days": 1},
        {"from": "reno", "days": ["mon", "thu"], "transit_days": 2, "canceled": ["2027-03-15"]}
      ],
      "crew": {
        "week": {"wed": {"stops": 1, "collections": 1}, "sat": {"stops": 2, "collections": 1}},
        "dates": {"2027-03-17": {"stops": 0, "collections": 0}, "2027-03-21": {"stops": 1, "collections": 1}}
      }
    }
  }
}
