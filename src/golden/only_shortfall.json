{
  "year": 2025,
  "figures": {
    "a": {
      "published": "100",
      "unrounded": "100",
      "shortfall": "10",
      "reason": "frozen"
    }
  },
  "drift": {
    "never_rounded": {
      "a": {
        "published": "100",
        "unrounded": "100",
        "shortfall": "10",
        "reason": "frozen"
      }
    },
    "cost_to_date": {
      "a": "0"
    }
  }
}
