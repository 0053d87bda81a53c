{
  "kinds": ["hardware", "software", "label"],
  "attributes": ["material", "wall_mm", "version", "font", "intended_use"],
  "functions": ["measure glucose", "show result"],
  "designs": {
    "A": {"parts": {
      "strip port": {"kind": "hardware", "affects": ["sensor board"], "attributes": {"material": "ABS", "wall_mm": 1.00}},
      "sensor board": {"kind": "hardware", "affects": ["measure glucose"]},
      "display driver": {"kind": "software", "affects": ["show result"], "attributes": {"version": "2.1"}},
      "carton": {"kind": "label", "affects": [], "attributes": {"font": "serif", "intended_use": "adults"}}
    }},
    "B": {"parts": {
      "strip port": {"kind": "hardware", "affects": ["sensor board"], "attributes": {"material": "ABS", "wall_mm": 1.04}},
      "sensor board": {"kind": "hardware", "affects": ["measure glucose"]},
      "display driver": {"kind": "software", "affects": ["show result"], "attributes": {"version": "2.1"}},
      "carton": {"kind": "label", "affects": [], "attributes": {"font": "serif", "intended_use": "adults"}}
    }},
    "C": {"parts": {
      "strip port": {"kind": "hardware", "affects": ["sensor board"], "attributes": {"material": "ABS", "wall_mm": 1.08}},
      "sensor board": {"kind": "hardware", "affects": ["measure glucose"]},
      "display driver": {"kind": "software", "affects": ["show result"], "attributes": {"version": "2.1"}},
      "carton": {"kind": "label", "affects": [], "attributes": {"font": "sans", "intended_use": "adults"}}
    }}
  },
  "tests": [
    {"name": "Accuracy study", "version": "A", "covers": ["measure glucose"]},
    {"name": "Readability study", "version": "A", "covers": ["show result"]},
    {"name": "Drop test", "version": "B", "covers": ["strip port"], "markets": ["EU"]}
  ],
  "markets": {
    "US": {"approved": "A", "tables": [
      {"name": "Hardware", "rows": [
        {"attribute": "wall_mm", "size": {"unit": "percent", "up_to": 5}, "outcome": "document"},
        {"attribute": "wall_mm", "size": {"unit": "percent", "over": 5}, "outcome": "seek_approval"},
        {"attribute": "material", "function": "measure glucose", "outcome": "seek_approval"}
      ]},
      {"name": "Labels", "rows": [
        {"kind": "label", "attribute": "font", "outcome": "document"},
        {"kind": "label", "attribute": "intended_use", "outcome": "seek_approval"}
      ]}
    ]},
    "EU": {"approved": "B", "tables": [
      {"name": "Changes", "rows": [
        {"attribute": "wall_mm", "size": {"unit": "percent", "up_to": 5}, "outcome": "document"},
        {"attribute": "wall_mm", "size": {"unit": "percent", "over": 5}, "outcome": "seek_approval"},
        {"kind": "software", "action": "modified", "outcome": "notify"},
        {"attribute": "font", "outcome": "document"}
      ], "totals": [{"at_least": 2, "outcome": "notify"}]}
    ]},
    "Japan": {"approved": "B", "tables": [
      {"name": "Hardware", "rows": [{"kind": "hardware", "outcome": "notify"}]}
    ]}
  }
}
