{
  "shift": { "starts_at": "10:00", "minutes": 480 },
  "rules": { "reserve": 15, "nearly_full": 80, "min_charge_minutes": 10 },
  "demand": [
    { "from": "10:00", "robots": 44 },
    { "from": "12:00", "robots": 48 },
    { "from": "14:00", "robots": 57 },
    { "from": "16:30", "robots": 46 }
  ],
  "models": {
    "tote": {
      "drain": { "working": 0.2, "driving": 0.2, "waiting": 0.01 },
      "curves": {
        "fast": [
          { "up_to": 80, "per_minute": 2 },
          { "up_to": 90, "per_minute": 0.8 },
          { "up_to": 100, "per_minute": 0.3 }
        ],
        "standard": [
          { "up_to": 80, "per_minute": 1.2 },
          { "up_to": 100, "per_minute": 0.4 }
        ]
      }
    },
    "lifter": {
      "drain": { "working": 0.22, "driving": 0.25, "waiting": 0.01 },
      "curves": {
        "pallet": [
          { "up_to": 75, "per_minute": 1.6 },
          { "up_to": 90, "per_minute": 0.6 },
          { "up_to": 100, "per_minute": 0.25 }
        ],
        "standard": [
          { "up_to": 80, "per_minute": 0.7 },
          { "up_to": 100, "per_minute": 0.3 }
        ]
      }
    }
  },
  "docks": [
    { "name": "D1", "type": "fast" },
    { "name": "D2", "type": "fast" },
    { "name": "D3", "type": "standard" },
    { "name": "D4", "type": "fast" },
    { "name": "D5", "type": "standard" },
    { "name": "D6", "type": "fast" },
    { "name": "D7", "type": "standard" },
    { "name": "D8", "type": "pallet" },
    { "name": "D9", "type": "pallet" }
  ],
  "travel_minutes": {
    "przyjęcia": { "D1": 1, "D2": 1, "D3": 2, "D4": 3, "D5": 3, "D6": 5, "D7": 5, "D8": 2, "D9": 5 },
    "regały": { "D1": 3, "D2": 3, "D3": 2, "D4": 1, "D5": 2, "D6": 3, "D7": 3, "D8": 3, "D9": 3 },
    "wysyłka": { "D1": 5, "D2": 5, "D3": 4, "D4": 3, "D5": 3, "D6": 1, "D7": 1, "D8": 5, "D9": 2 }
  },
  "robots": [
    { "name": "R01", "model": "tote", "zone": "przyjęcia", "level": 63 },
    { "name": "R02", "model": "tote", "zone": "regały", "level": 41 },
    { "name": "R03", "model": "tote", "zone": "wysyłka", "level": 72 },
    { "name": "R04", "model": "tote", "zone": "przyjęcia", "level": 28 },
    { "name": "R05", "model": "tote", "zone": "regały", "level": 31 },
    { "name": "R06", "model": "tote", "zone": "wysyłka", "level": 34 },
    { "name": "R07", "model": "tote", "zone": "przyjęcia", "level": 68 },
    { "name": "R08", "model": "tote", "zone": "regały", "level": 29 },
    { "name": "R09", "model": "tote", "zone": "wysyłka", "level": 49 },
    { "name": "R10", "model": "tote", "zone": "przyjęcia", "level": 26 },
    { "name": "R11", "model": "tote", "zone": "regały", "level": 33 },
    { "name": "R12", "model": "tote", "zone": "wysyłka", "level": 77 },
    { "name": "R13", "model": "tote", "zone": "przyjęcia", "level": 75 },
    { "name": "R14", "model": "tote", "zone": "regały", "level": 30 },
    { "name": "R15", "model": "tote", "zone": "wysyłka", "level": 52 },
    { "name": "R16", "model": "tote", "zone": "przyjęcia", "level": 33 },
    { "name": "R17", "model": "tote", "zone": "regały", "level": 76 },
    { "name": "R18", "model": "tote", "zone": "wysyłka", "level": 29 },
    { "name": "R19", "model": "tote", "zone": "przyjęcia", "level": 37 },
    { "name": "R20", "model": "tote", "zone": "regały", "level": 50 },
    { "name": "R21", "model": "tote", "zone": "wysyłka", "level": 29 },
    { "name": "R22", "model": "tote", "zone": "przyjęcia", "level": 72 },
    { "name": "R23", "model": "tote", "zone": "regały", "level": 28 },
    { "name": "R24", "model": "tote", "zone": "wysyłka", "level": 50 },
    { "name": "R25", "model": "tote", "zone": "przyjęcia", "level": 27 },
    { "name": "R26", "model": "tote", "zone": "regały", "level": 39 },
    { "name": "R27", "model": "tote", "zone": "wysyłka", "level": 59 },
    { "name": "R28", "model": "tote", "zone": "przyjęcia", "level": 75 },
    { "name": "R29", "model": "tote", "zone": "regały", "level": 40 },
    { "name": "R30", "model": "tote", "zone": "wysyłka", "level": 37 },
    { "name": "R31", "model": "tote", "zone": "przyjęcia", "level": 61 },
    { "name": "R32", "model": "tote", "zone": "regały", "level": 45 },
    { "name": "R33", "model": "tote", "zone": "wysyłka", "level": 35 },
    { "name": "R34", "model": "tote", "zone": "przyjęcia", "level": 46 },
    { "name": "R35", "model": "tote", "zone": "regały", "level": 69 },
    { "name": "R36", "model": "tote", "zone": "wysyłka", "level": 34 },
    { "name": "R37", "model": "tote", "zone": "przyjęcia", "level": 30 },
    { "name": "R38", "model": "tote", "zone": "regały", "level": 29 },
    { "name": "R39", "model": "tote", "zone": "wysyłka", "level": 48 },
    { "name": "R40", "model": "tote", "zone": "przyjęcia", "level": 85 },
    { "name": "R41", "model": "tote", "zone": "regały", "level": 76 },
    { "name": "R42", "model": "tote", "zone": "wysyłka", "level": 62 },
    { "name": "R43", "model": "tote", "zone": "przyjęcia", "level": 81 },
    { "name": "R44", "model": "tote", "zone": "regały", "level": 80 },
    { "name": "R45", "model": "tote", "zone": "wysyłka", "level": 68 },
    { "name": "R46", "model": "tote", "zone": "przyjęcia", "level": 60 },
    { "name": "R47", "model": "tote", "zone": "regały", "level": 53 },
    { "name": "R48", "model": "tote", "zone": "wysyłka", "level": 45 },
    { "name": "R49", "model": "lifter", "zone": "przyjęcia", "level": 53 },
    { "name": "R50", "model": "lifter", "zone": "regały", "level": 32 },
    { "name": "R51", "model": "lifter", "zone": "wysyłka", "level": 60 },
    { "name": "R52", "model": "lifter", "zone": "przyjęcia", "level": 85 },
    { "name": "R53", "model": "lifter", "zone": "regały", "level": 65 },
    { "name": "R54", "model": "lifter", "zone": "wysyłka", "level": 79 },
    { "name": "R55", "model": "lifter", "zone": "przyjęcia", "level": 58 },
    { "name": "R56", "model": "lifter", "zone": "regały", "level": 31 },
    { "name": "R57", "model": "lifter", "zone": "wysyłka", "level": 37 },
    { "name": "R58", "model": "lifter", "zone": "przyjęcia", "level": 75 },
    { "name": "R59", "model": "lifter", "zone": "regały", "level": 43 },
    { "name": "R60", "model": "lifter", "zone": "wysyłka", "level": 65 }
  ]
}
