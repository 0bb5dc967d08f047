[
  {"profile": {
    "float": 5904321,
    "cycle": 87,
    "fix": {"latitude": -41.207, "longitude": 152.884},
    "outcome": "surfaced",
    "health": {"battery": 14.35, "faults": []},
    "levels": [
      {"pressure": 2004.2, "temperature": 2.244, "salinity": 34.621, "oxygen": 150.0},
      {"pressure": 1868.6, "temperature": 2.299, "salinity": 34.622},
      {"pressure": 1737.9, "temperature": 2.371, "salinity": 34.623},
      {"pressure": 1611.8, "temperature": 2.466, "salinity": 34.625},
      {"pressure": 1490.5, "temperature": 2.589, "salinity": 34.628, "oxygen": 150.0},
      {"pressure": 1374.0, "temperature": 2.745, "salinity": 34.631},
      {"pressure": 1262.2, "temperature": 2.942, "salinity": 34.636},
      {"pressure": 1155.2, "temperature": 3.186, "salinity": null},
      {"pressure": 1053.0, "temperature": 3.486, "salinity": null, "oxygen": null},
      {"pressure": 955.4, "temperature": 3.848, "salinity": 34.666},
      {"pressure": 862.7, "temperature": 4.280, "salinity": 34.682},
      {"pressure": 774.7, "temperature": 4.788, "salinity": 34.703},
      {"pressure": 691.5, "temperature": 5.377, "salinity": 34.730, "oxygen": 155.5},
      {"pressure": 613.0, "temperature": 6.050, "salinity": 34.763},
      {"pressure": 539.3, "temperature": 6.808, "salinity": 34.802},
      {"pressure": 470.3, "temperature": 7.648, "salinity": 34.849},
      {"pressure": 406.1, "temperature": 8.564, "salinity": 34.904, "oxygen": 167.5},
      {"pressure": 346.6, "temperature": 9.547, "salinity": 34.966},
      {"pressure": 292.0, "temperature": 10.583, "salinity": 35.036},
      {"pressure": 242.0, "temperature": 11.654, "salinity": 35.111},
      {"pressure": 196.8, "temperature": 12.740, "salinity": 35.191, "oxygen": 191.0},
      {"pressure": 156.4, "temperature": 13.815, "salinity": 35.273},
      {"pressure": 120.7, "temperature": 14.853, "salinity": 35.356},
      {"pressure": 89.8, "temperature": 15.827, "salinity": 35.435},
      {"pressure": 63.7, "temperature": 16.709, "salinity": 35.510, "oxygen": 220.0},
      {"pressure": 42.2, "temperature": 17.473, "salinity": 35.575},
      {"pressure": 25.6, "temperature": 18.095, "salinity": 35.630},
      {"pressure": 13.7, "temperature": 18.554, "salinity": 35.671},
      {"pressure": 6.6, "temperature": 18.836, "salinity": 35.696, "oxygen": 237.5},
      {"pressure": 4.2, "temperature": 18.931, "salinity": 35.705}
    ]
  }},
  {"drift": {
    "float": 5904321,
    "cycle": 88,
    "temperatures": [3.66, 3.67, null, 3.71, 3.69, 3.64]
  }},
  {"profile": {
    "float": 5904321,
    "cycle": 88,
    "outcome": {"grounded": 1412},
    "health": {"battery": 14.30, "faults": ["pump", "valve"]},
    "levels": []
  }}
]
