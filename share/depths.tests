import json

expect json.decode<SamplingStep>("0") fails e and "{e}" == step_message
