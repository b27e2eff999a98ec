{
  "year": 2025,
  "figures": {
    "a": {
      "published": "4.33",
      "unrounded": "13/3",
      "shortfall": "-0.005",
      "reason": "frozen"
    }
  },
  "drift": {
    "never_rounded": {
      "a": {
        "published": "100",
        "unrounded": "-1/3",
        "shortfall": "0",
        "reason": "caught_up"
      }
    },
    "cost_to_date": {
      "a": "-1200.5"
    }
  }
}
