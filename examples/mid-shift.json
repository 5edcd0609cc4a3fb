{
  "shift": { "starts_at": "13:30", "minutes": 90 },
  "rules": { "reserve": 15, "nearly_full": 80, "min_charge_minutes": 10 },
  "demand": [{ "from": "13:30", "robots": 1 }, { "from": "14:00", "robots": 3 }],
  "models": {
    "tote": {
      "drain": { "working": 0.5, "driving": 0.5, "waiting": 0.01 },
      "curves": { "fast": [{ "up_to": 80, "per_minute": 2 }, { "up_to": 100, "per_minute": 0.5 }] }
    }
  },
  "docks": [{ "name": "D1", "type": "fast", "closed": [{ "from": "13:50", "minutes": 60 }] }],
  "travel_minutes": { "north": { "D1": 2 } },
  "robots": [
    { "name": "Bolek", "model": "tote", "zone": "north", "level": 61.5 },
    { "name": "Lolek", "model": "tote", "zone": "north", "level": 27.5,
      "on_dock": { "dock": "D1", "minutes": 3 } },
    { "name": "Tola", "model": "tote", "zone": "north", "level": 45 }
  ]
}
