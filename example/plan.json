{
  "shift_seconds": 28800,
  "charge": {"cents": 5, "seconds": 1200},
  "wipe": {"cents": 150, "seconds": 600},
  "tests": [
    {"name": "battery", "cents": 40, "seconds": 120, "mandatory": true},
    {"name": "board", "cents": 250, "seconds": 240},
    {"name": "screen", "cents": 120, "seconds": 180},
    {"name": "camera", "cents": 90, "seconds": 120},
    {"name": "cosmetic", "cents": 600, "seconds": 300}
  ],
  "grades": [
    {"name": "A", "outlet": "resale", "requires": ["battery", "board", "screen", "camera", "cosmetic"]},
    {"name": "B", "outlet": "resale", "requires": ["battery", "board", "screen"]},
    {"name": "fixable", "outlet": "repair", "requires": ["wipe", "board"]},
    {"name": "salvage", "outlet": "parts", "requires": []}
  ],
  "values": {
    "slate-pro": {"A": 32000, "B": 24000, "fixable": 11000, "salvage": 3500},
    "slate-kids": {"A": 3000, "B": 2500, "fixable": 600, "salvage": 400}
  },
  "stations": [
    {"name": "charger-1", "steps": ["charge"]},
    {"name": "charger-2", "steps": ["charge"]},
    {"name": "wiper-1", "steps": ["wipe"]},
    {"name": "wiper-2", "steps": ["wipe"]},
    {"name": "rig-1", "steps": ["battery", "board", "screen"]},
    {"name": "rig-2", "steps": ["battery", "screen", "camera", "cosmetic"]}
  ]
}
