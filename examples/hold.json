{
  "slab": {"thickness_mm": 220, "width_mm": 2400, "length_mm": 2800, "temperature_c": 1150},
  "plate": {"thickness_mm": 40, "side": "runout", "finish_min_c": 830, "finish_max_c": 880},
  "hold": {"max_s": 900, "step_s": 30},
  "mill": {
    "roll_diameter_mm": 1000,
    "max_force_kn": 42000,
    "max_torque_knm": 4400,
    "stiffness_kn_per_mm": 7000,
    "gauge_step_mm": 0.1
  },
  "steel": {
    "strength": {
      "strains": [0, 0.1, 0.2, 0.4, 0.6],
      "rows": [
        {"temperature_c": 750, "mpa": [130, 205, 237, 272, 288]},
        {"temperature_c": 900, "mpa": [92, 143, 165, 189, 198]},
        {"temperature_c": 1000, "mpa": [72, 112, 129, 146, 150]},
        {"temperature_c": 1100, "mpa": [56, 87, 100, 111, 110]},
        {"temperature_c": 1250, "mpa": [39, 60, 68, 72, 69]}
      ]
    }
  }
}
