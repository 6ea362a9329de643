{
  "speed_knots": 4.5,
  "cross_current_knots": 0.3,
  "top_speed_knots": 6,
  "spacing_m": 200,
  "spacing_tolerance_m": 1,
  "cables": {
    "tow rope": {"diameter_mm": 32, "normal_drag": 1.2, "skin_drag": 0.02, "stiffness_kn": 40000, "working_load_kn": 120},
    "lead-in": {"diameter_mm": 40, "normal_drag": 0.6, "skin_drag": 0.015, "stiffness_kn": 50000, "working_load_kn": 90},
    "spreader": {"diameter_mm": 18, "normal_drag": 1.2, "skin_drag": 0.02, "stiffness_kn": 12000, "working_load_kn": 50, "min_tension_kn": 1.5},
    "streamer": {"diameter_mm": 60, "normal_drag": 1.2, "skin_drag": 0.006, "stiffness_kn": 3000, "working_load_kn": 40}
  },
  "tow_points": [
    {"name": "port quarter", "starboard_m": -18},
    {"name": "port stern", "starboard_m": -6},
    {"name": "starboard stern", "starboard_m": 6},
    {"name": "starboard quarter", "starboard_m": 18}
  ],
  "deflectors": [
    {"name": "port deflector", "side": "port", "area_m2": 3.5, "lift": 1.5, "drag": 0.4},
    {"name": "starboard deflector", "side": "starboard", "area_m2": 3.5, "lift": 1.5, "drag": 0.4}
  ],
  "streamers": [
    {"name": "S1", "cable": "streamer", "length_m": 4000, "head_drag_m2": 0.4, "tail_drag_m2": 0.5},
    {"name": "S2", "cable": "streamer", "length_m": 4000, "head_drag_m2": 0.4, "tail_drag_m2": 0.5}
  ],
  "ropes": [
    {"name": "port tow", "from": "port quarter", "to": "port deflector", "cable": "tow rope", "length_m": 320},
    {"name": "lead-in 1", "from": "port stern", "to": "S1", "cable": "lead-in", "length_m": 350, "drum": {"mark_m": 5, "capacity_m": 400, "least_m": 312}},
    {"name": "lead-in 2", "from": "starboard stern", "to": "S2", "cable": "lead-in", "length_m": 300},
    {"name": "starboard tow", "from": "starboard quarter", "to": "starboard deflector", "cable": "tow rope", "length_m": 320},
    {"name": "port spur", "from": "port deflector", "to": "S1", "cable": "spreader", "length_m": 60},
    {"name": "starboard spur", "from": "S2", "to": "starboard deflector", "cable": "spreader", "length_m": 60}
  ]
}
