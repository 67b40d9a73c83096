{
  "top_left": {"x_mm": 21.5, "y_mm": 19},
  "top_right": {"x_mm": 191.5, "y_mm": 20},
  "bottom_left": {"x_mm": 20, "y_mm": 276},
  "bottom_right": {"x_mm": 190, "y_mm": 277},
  "unprintable_mm": 5
}
