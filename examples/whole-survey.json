{
  "speed_knots": 4.5,
  "cross_current_knots": 0.3,
  "spacing_m": 100,
  "spacing_tolerance_m": 1,
  "envelope": {"speed_knots": [4.2, 4.8], "cross_current_knots": [-0.8, 0.8], "spacing_tolerance_m": 2},
  "cables": {
    "tow rope": {"diameter_mm": 28, "normal_drag": 1.2, "skin_drag": 0.02, "stiffness_kn": 40000, "working_load_kn": 150},
    "lead-in": {"diameter_mm": 40, "normal_drag": 0.6, "skin_drag": 0.015, "stiffness_kn": 50000, "working_load_kn": 90},
    "spreader": {"diameter_mm": 16, "normal_drag": 1.2, "skin_drag": 0.02, "stiffness_kn": 12000, "working_load_kn": 70, "min_tension_kn": 1.5},
    "streamer": {"diameter_mm": 60, "normal_drag": 1.2, "skin_drag": 0.006, "stiffness_kn": 3000, "working_load_kn": 45}
  },
  "tow_points": [
    {"name": "port quarter", "starboard_m": -18},
    {"name": "port stern", "starboard_m": -6},
    {"name": "starboard stern", "starboard_m": 6},
    {"name": "starboard quarter", "starboard_m": 18}
  ],
  "deflectors": [
    {"name": "port deflector", "side": "port", "area_m2": 15, "lift": 1.5, "drag": 0.4},
    {"name": "starboard deflector", "side": "starboard", "area_m2": 15, "lift": 1.5, "drag": 0.4}
  ],
  "streamers": [
    {"name": "S1", "cable": "streamer", "length_m": 6000, "head_drag_m2": 0.4, "tail_drag_m2": 0.5},
    {"name": "S2", "cable": "streamer", "length_m": 6000, "head_drag_m2": 0.4, "tail_drag_m2": 0.5},
    {"name": "S3", "cable": "streamer", "length_m": 6000, "head_drag_m2": 0.4, "tail_drag_m2": 0.5},
    {"name": "S4", "cable": "streamer", "length_m": 6000, "head_drag_m2": 0.4, "tail_drag_m2": 0.5},
    {"name": "S5", "cable": "streamer", "length_m": 6000, "head_drag_m2": 0.4, "tail_drag_m2": 0.5},
    {"name": "S6", "cable": "streamer", "length_m": 6000, "head_drag_m2": 0.4, "tail_drag_m2": 0.5}
  ],
  "ropes": [
    {"name": "port tow", "from": "port quarter", "to": "port deflector", "cable": "tow rope", "length_m": 480, "drum": {"mark_m": 2, "capacity_m": 800}},
    {"name": "lead-in 1", "from": "port stern", "to": "S1", "cable": "lead-in", "length_m": 460, "drum": {"mark_m": 1, "capacity_m": 600}},
    {"name": "lead-in 2", "from": "port stern", "to": "S2", "cable": "lead-in", "length_m": 420, "drum": {"mark_m": 1, "capacity_m": 600}},
    {"name": "lead-in 3", "from": "port stern", "to": "S3", "cable": "lead-in", "length_m": 400, "drum": {"mark_m": 1, "capacity_m": 600}},
    {"name": "lead-in 4", "from": "starboard stern", "to": "S4", "cable": "lead-in", "length_m": 400, "drum": {"mark_m": 1, "capacity_m": 600}},
    {"name": "lead-in 5", "from": "starboard stern", "to": "S5", "cable": "lead-in", "length_m": 420, "drum": {"mark_m": 1, "capacity_m": 600}},
    {"name": "lead-in 6", "from": "starboard stern", "to": "S6", "cable": "lead-in", "length_m": 460, "drum": {"mark_m": 1, "capacity_m": 600}},
    {"name": "starboard tow", "from": "starboard quarter", "to": "starboard deflector", "cable": "tow rope", "length_m": 480, "drum": {"mark_m": 2, "capacity_m": 800}},
    {"name": "port spur", "from": "port deflector", "to": "S1", "cable": "spreader", "length_m": 60},
    {"name": "spreader 1-2", "from": "S1", "to": "S2", "cable": "spreader", "length_m": 104},
    {"name": "spreader 2-3", "from": "S2", "to": "S3", "cable": "spreader", "length_m": 108},
    {"name": "spreader 4-5", "from": "S4", "to": "S5", "cable": "spreader", "length_m": 108},
    {"name": "spreader 5-6", "from": "S5", "to": "S6", "cable": "spreader", "length_m": 104},
    {"name": "starboard spur", "from": "S6", "to": "starboard deflector", "cable": "spreader", "length_m": 60}
  ]
}
