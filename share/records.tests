import json

expect json.decode<Grains>("-1") fails e and "{e}" == grains_message
