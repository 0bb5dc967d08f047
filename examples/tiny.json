{"dive": {
  "cycle": 42,
  "levels": [
    {"depth": 2000, "temperature": 2.15},
    {"depth": 1000, "temperature": 4.40},
    {"depth": 500, "temperature": null},
    {"depth": 100, "temperature": 14.07},
    {"depth": 0, "temperature": 18.92}
  ]
}}
