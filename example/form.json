{
  "width_mm": 210,
  "height_mm": 297,
  "font": "Nikosh",
  "id_digits": 17,
  "lettering": {"size_pt": 12, "min_size_pt": 9, "min_width_percent": 80, "line_spacing_percent": 140},
  "boxes": [
    {"field": "id", "label": "Registration number", "kind": "text", "script": "english",
     "x_mm": 70, "y_mm": 70, "width_mm": 60, "height_mm": 8},
    {"field": "born", "label": "Date of birth", "kind": "date", "script": "any", "note": "*",
     "x_mm": 150, "y_mm": 70, "width_mm": 40, "height_mm": 8},
    {"field": "name_bn", "label": "নাম", "kind": "name", "script": "bengali",
     "x_mm": 40, "y_mm": 95, "width_mm": 62, "height_mm": 8},
    {"field": "name_en", "label": "Name", "kind": "name", "script": "english",
     "x_mm": 128, "y_mm": 95, "width_mm": 62, "height_mm": 8},
    {"field": "mother", "label": "Mother", "kind": "name", "script": "any",
     "x_mm": 40, "y_mm": 115, "width_mm": 62, "height_mm": 8},
    {"field": "father", "label": "Father", "kind": "name", "script": "any", "optional": true,
     "x_mm": 128, "y_mm": 115, "width_mm": 62, "height_mm": 8},
    {"field": "address_bn", "label": "স্থায়ী ঠিকানা", "kind": "address", "script": "bengali",
     "x_mm": 40, "y_mm": 135, "width_mm": 62, "height_mm": 13},
    {"field": "address_en", "label": "Permanent address", "kind": "address", "script": "english",
     "x_mm": 128, "y_mm": 135, "width_mm": 62, "height_mm": 13}
  ]
}
