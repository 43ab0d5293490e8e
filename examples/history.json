{
  "line": {
    "min_pig_speed_m_s": 2,
    "max_pig_speed_m_s": 5,
    "segments": [
      { "name": "riser", "length_m": 110, "diameter_mm": 390, "start_elevation_m": 20, "end_elevation_m": -90 },
      { "name": "seabed", "length_m": 14000, "diameter_mm": 390, "start_elevation_m": -90, "end_elevation_m": -105 },
      { "name": "shelf", "length_m": 9000, "diameter_mm": 390, "start_elevation_m": -105, "end_elevation_m": -20 },
      { "name": "landfall", "length_m": 1500, "diameter_mm": 380, "start_elevation_m": -20, "end_elevation_m": 15 }
    ]
  },
  "gas": { "specific_gravity": 0.68, "temperature_c": 12, "compressibility": 0.84, "darcy_friction_factor": 0.012 },
  "liquids": {
    "oil": { "m3_per_million_sm3": 3, "density_kg_m3": 850 },
    "water": { "m3_per_million_sm3": 8, "density_kg_m3": 1010 },
    "condensate": { "m3_per_million_sm3": 25, "density_kg_m3": 720 },
    "surface_tension_mn_m": 15
  },
  "catcher": { "free_volume_l": 135000, "drain_l_per_min": 2500 },
  "inlet_pressure": {
    "step_bar": 0.5,
    "settle_min": 2160,
    "forecast": [
      { "from": "2027-01-11T00:00:00+01:00", "bar": 78 },
      { "from": "2027-01-11T10:00:00+01:00", "bar": 66 }
    ]
  },
  "history": {
    "rates": [
      { "from": "2027-01-10T00:00:00+01:00", "sm3_h": 130000 },
      { "from": "2027-01-11T18:00:00+01:00", "sm3_h": 100000 }
    ],
    "last_pig": { "launched": "2027-01-11T01:00:00+01:00", "cleared": "2027-01-11T04:30:00+01:00", "left_l": 5000 }
  },
  "window": {
    "launch": { "first": "2027-01-11T03:00:00+01:00", "last": "2027-01-13T03:00:00+01:00", "step_min": 720 },
    "gas_rate_sm3_h": { "min": 70000, "max": 130000, "step": 60000 }
  }
}
