"""The largest request and amendment that a deal allows, for the scripts beside this file."""
LINES = list(range(1, 201))
WIDE = "\N{HOUSE BUILDING}"  # It's 12 bytes once it's escaped.
MOST_MONEY = 100_000_000

DEFECTS = [{"description": WIDE * 500, "trade": "general_contracting"} for _ in LINES]
REPAIRS = [
    {"remedy": "repair", "lines": [line], "fallback": {"remedy": "holdback", "amount": MOST_MONEY}}
    for line in LINES
]
