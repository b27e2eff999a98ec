{
  "year": 2027,
  "figures": {
    "a": {
      "published": "112",
      "unrounded": "112.2",
      "shortfall": "2.488",
      "unfrozen_published": "115",
      "reason": "frozen"
    }
  },
  "drift": {
    "never_rounded": {
      "a": {
        "published": "112.2",
        "unrounded": "112.2",
        "shortfall": "2.6928",
        "unfrozen_published": "114.8928",
        "reason": "frozen"
      }
    },
    "cost_to_date": {
      "a": "0"
    }
  },
  "decisions": {
    "a": [
      {
        "action": {
          "set": "110"
        },
        "span": {
          "first": 2025,
          "last": 2025
        }
      },
      {
        "action": {
          "catch_up": "0.5"
        },
        "span": {
          "first": 2026,
          "last": 2026
        }
      },
      {
        "action": "freeze",
        "span": {
          "first": 2027,
          "last": 2027
        }
      },
      {
        "action": {
          "minimum_rise": {
            "share": "0.01"
          }
        },
        "span": {
          "first": 2025,
          "last": 2027
        }
      },
      {
        "action": {
          "minimum_rise": {
            "cash": "2"
          }
        },
        "span": {
          "first": 2026,
          "last": 2026
        }
      },
      {
        "action": {
          "ceiling": "150"
        },
        "span": {
          "first": 2025,
          "last": 2027
        }
      }
    ]
  }
}
