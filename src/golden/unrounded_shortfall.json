{
  "year": 2025,
  "figures": {
    "a": {
      "published": "100",
      "unrounded": "99",
      "shortfall": "3",
      "reason": "frozen"
    }
  },
  "drift": {
    "never_rounded": {
      "a": {
        "published": "99",
        "unrounded": "99",
        "shortfall": "2.97",
        "reason": "frozen"
      }
    },
    "cost_to_date": {
      "a": "0"
    }
  }
}
