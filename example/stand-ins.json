{
  "defects": {
    "P-1002": ["camera"],
    "P-1003": ["screen"],
    "P-1004": ["wipe"],
    "P-1005": ["charge"],
    "K-2002": ["screen"]
  },
  "faults": [
    {"station": "wiper-1", "kind": "hang", "first_job": 1, "last_job": 1},
    {"station": "rig-1", "kind": "error", "first_job": 3, "last_job": 4}
  ]
}
