#!/usr/bin/env python3
"""Checks that nearly full looms get their right answers."""
import random
import re

from answers import answer
from checks import check_digest

damask = ["satin:8:25", "sateen:8:25"] * 32
first_answer = answer(16, 7, 100, damask)
assert "Uses 16 of 16 shafts" in first_answer and "a better alignment may exist" in first_answer
assert answer(16, 7, 100, damask) == first_answer
assert "Uses 9 of 9 shafts" in answer(9, 6, 200, ["twill:4:10", "plain:5"] * 84)
assert "need 24 shafts," in answer(20, 8, 150, ["satin:8:151", "sateen:8:151"] * 8)
assert "need 24 shafts," in answer(16, 8, 150, ["satin:8:151", "sateen:8:151"] * 8)
assert "need 9 shafts," in answer(8, 6, 250, ["twill:4:10", "plain:5"] * 104)
four_satins = ["satin:19:148", "satin:19:26", "satin:19:110", "satin:19:108"]
assert re.search("need 26 shafts|undecided", answer(25, 38, 20, four_satins))
assert re.search("need (26 shafts,|2[0-6] shafts or more,)", answer(19, 38, 20, four_satins))

# Other warps that repeat a pair of stripes get an exact count too.
rng = random.Random(1)
for _ in range(30):
    width, pairs = rng.randrange(9, 160, 2), rng.randrange(8, 120)
    repeat, pair = rng.choice([
        (8, [f"satin:8:{width}", f"sateen:8:{width}"]),
        (4, [f"twill:4:{width + 1}", f"plain:{rng.randrange(3, 12)}"]),
    ])
    heddle_count = width * pairs // repeat - rng.randrange(pairs // 4)
    assert " shafts, and" in answer(5, repeat + 2, heddle_count, pair * pairs)

# A long search for the best still ends, within `search_work` in src/fitting.stet. The digest is of
# all that's printed on standard output, so this makes it again:
#   tmp/main --shafts 17 --max-span 57 --heddles 209 \
#     $(yes satin:8:38 sateen:8:16 | head -44) | md5sum
draft, notice = answer(17, 57, 209, ["satin:8:38", "sateen:8:16"] * 44).split("satin: ")
check_digest(draft, "0509a2ecb9e4b41ea7b72666732ab645")
assert "better" not in notice
