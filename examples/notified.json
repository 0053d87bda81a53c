{
  "kinds": ["hardware"],
  "attributes": ["supplier", "mah"],
  "functions": ["measure"],
  "designs": {
    "A": {"parts": {"battery": {"kind": "hardware", "affects": ["measure"],
      "attributes": {"supplier": "S1", "mah": 220}}}},
    "B": {"parts": {"battery": {"kind": "hardware", "affects": ["measure"],
      "attributes": {"supplier": "S2", "mah": 225}}}}
  },
  "markets": {
    "EU": {
      "approved": "A",
      "tables": [{"name": "Changes", "rows": [{"attribute": "supplier", "outcome": "notify"}]}],
      "notified": {"from": "A", "version": "B"},
      "rulings": [{"from": "A", "version": "B", "reference": "SR-1", "outcome": "document",
        "part": "battery", "attribute": "mah"}]
    }
  }
}
