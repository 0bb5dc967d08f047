{"dive": {
  "cycle": 42,
  "levels": [
    {"depth": 2000, "temperature": 2.15},
    {"depth": 1900, "temperature": 2.25},
    {"depth": 1800, "temperature": 2.21},
    {"depth": 1700, "temperature": 2.21},
    {"depth": 1600, "temperature": 2.25},
    {"depth": 1500, "temperature": 2.36},
    {"depth": 1400, "temperature": null},
    {"depth": 1300, "temperature": 2.40},
    {"depth": 1100, "temperature": 2.35},
    {"depth": 1000, "temperature": 2.36}
  ]
}}
