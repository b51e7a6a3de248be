{"road":{"name":"Kwa Mutiso – Kalembwa (example)","length":8400,"landmarks":[{"at":0,"name":"Junction"},{"at":1900,"name":"Primary school"},{"at":4050,"name":"River drift"},{"at":5400,"name":"Market"},{"at":7300,"name":"Dispensary"}]},"gravelling":{"width":5.5,"full_depth":150,"thinnest_layer":75,"allowance":25,"tipper":7},"readings":[{"measure":"gravel","span":{"from":0,"to":450},"amount":120,"date":"2026-10-12"},{"measure":"gravel","span":{"from":450,"to":900},"amount":95,"date":"2026-10-12"},{"measure":"gravel","span":{"from":900,"to":1150},"amount":40,"date":"2026-10-12"},{"measure":"gravel","span":{"from":1150,"to":1240},"amount":65,"date":"2026-10-12"},{"measure":"gravel","span":{"from":1240,"to":1600},"amount":30,"date":"2026-10-12"},{"measure":"gravel","span":{"from":1600,"to":2200},"amount":85,"date":"2026-10-12"},{"measure":"gravel","span":{"from":2200,"to":2900},"amount":110,"date":"2026-10-12"},{"measure":"gravel","span":{"from":2900,"to":3400},"amount":70,"date":"2026-10-12"},{"measure":"gravel","span":{"from":3400,"to":3500},"amount":35,"date":"2026-10-12"},{"measure":"gravel","span":{"from":3500,"to":3900},"amount":60,"date":"2026-10-12"},{"measure":"gravel","span":{"from":3900,"to":4500},"amount":100,"date":"2026-10-12"},{"measure":"gravel","span":{"from":5100,"to":5700},"amount":130,"date":"2026-10-13"},{"measure":"gravel","span":{"from":5700,"to":6200},"amount":80,"date":"2026-10-13"},{"measure":"gravel","span":{"from":6200,"to":6450},"amount":45,"date":"2026-10-13"},{"measure":"gravel","span":{"from":6450,"to":6520},"amount":55,"date":"2026-10-13"},{"measure":"gravel","span":{"from":6520,"to":6900},"amount":20,"date":"2026-10-13"},{"measure":"gravel","span":{"from":6900,"to":7500},"amount":75,"date":"2026-10-13"},{"measure":"gravel","span":{"from":7900,"to":8400},"amount":105,"date":"2026-10-13"},{"measure":"ruts","span":{"from":0,"to":300},"amount":10,"date":"2026-10-14"},{"measure":"ruts","span":{"from":300,"to":520},"amount":30,"date":"2026-10-14"},{"measure":"ruts","span":{"from":520,"to":600},"amount":20,"date":"2026-10-14"},{"measure":"ruts","span":{"from":600,"to":820},"amount":35,"date":"2026-10-14"},{"measure":"ruts","span":{"from":820,"to":1300},"amount":45,"date":"2026-10-14"},{"measure":"ruts","span":{"from":1300,"to":1750},"amount":60,"date":"2026-10-14"},{"measure":"ruts","span":{"from":1750,"to":2050},"amount":15,"date":"2026-10-14"},{"measure":"ruts","span":{"from":2050,"to":2130},"amount":35,"date":"2026-10-14"},{"measure":"ruts","span":{"from":2130,"to":2650},"amount":10,"date":"2026-10-14"},{"measure":"ruts","span":{"from":2650,"to":2850},"amount":55,"date":"2026-10-14"},{"measure":"ruts","span":{"from":2850,"to":2930},"amount":30,"date":"2026-10-14"},{"measure":"ruts","span":{"from":2930,"to":3150},"amount":65,"date":"2026-10-14"},{"measure":"ruts","span":{"from":3150,"to":3700},"amount":20,"date":"2026-10-14"},{"measure":"ruts","span":{"from":3700,"to":4600},"amount":12,"date":"2026-10-14"},{"measure":"ruts","span":{"from":5000,"to":5350},"amount":15,"date":"2026-10-15"},{"measure":"ruts","span":{"from":5350,"to":6100},"amount":18,"date":"2026-10-15"},{"measure":"ruts","span":{"from":6100,"to":7000},"amount":50,"date":"2026-10-15"},{"measure":"ruts","span":{"from":7000,"to":7400},"amount":20,"date":"2026-10-15"},{"measure":"ruts","span":{"from":7400,"to":7800},"amount":40,"date":"2026-10-15"},{"measure":"ruts","span":{"from":7800,"to":8400},"amount":12,"date":"2026-10-15"},{"measure":"ruts","span":{"from":3800,"to":4250},"amount":70,"date":"2026-12-09"},{"measure":"ruts","span":{"from":5450,"to":5750},"amount":35,"date":"2026-12-09"},{"measure":"ditches","span":{"from":0,"to":700},"amount":10,"date":"2026-10-20"},{"measure":"ditches","span":{"from":700,"to":1000},"amount":40,"date":"2026-10-20"},{"measure":"ditches","span":{"from":1000,"to":1080},"amount":20,"date":"2026-10-20"},{"measure":"ditches","span":{"from":1080,"to":1500},"amount":50,"date":"2026-10-20"},{"measure":"ditches","span":{"from":1500,"to":2500},"amount":5,"date":"2026-10-20"},{"measure":"ditches","span":{"from":2500,"to":2800},"amount":45,"date":"2026-10-20"},{"measure":"ditches","span":{"from":2800,"to":3300},"amount":80,"date":"2026-10-20"},{"measure":"ditches","span":{"from":3300,"to":4400},"amount":15,"date":"2026-10-20"},{"measure":"ditches","span":{"from":5000,"to":5800},"amount":10,"date":"2026-10-21"},{"measure":"ditches","span":{"from":5800,"to":5860},"amount":60,"date":"2026-10-21"},{"measure":"ditches","span":{"from":5860,"to":6600},"amount":20,"date":"2026-10-21"},{"measure":"ditches","span":{"from":6600,"to":7100},"amount":90,"date":"2026-10-21"},{"measure":"ditches","span":{"from":7100,"to":7200},"amount":25,"date":"2026-10-21"},{"measure":"ditches","span":{"from":7200,"to":7450},"amount":35,"date":"2026-10-21"},{"measure":"ditches","span":{"from":7450,"to":8100},"amount":10,"date":"2026-10-21"}],"clauses":[{"treatment":"new_gravel","effect":{"choose":[{"measure":"gravel","comparison":"under","amount":50}]},"is_on":true},{"treatment":"heavy_grading","effect":{"choose":[{"measure":"ruts","comparison":"at_least","amount":50}]},"is_on":true},{"treatment":"heavy_grading","effect":{"choose":[{"measure":"ruts","comparison":"at_least","amount":30},{"measure":"ditches","comparison":"at_least","amount":70}]},"is_on":true},{"treatment":"light_grading","effect":{"choose":[{"measure":"ruts","comparison":"at_least","amount":25}]},"is_on":true},{"treatment":"ditch_recutting","effect":{"choose":[{"measure":"ditches","comparison":"at_least","amount":75}]},"is_on":true},{"treatment":"ditch_cleaning","effect":{"choose":[{"measure":"ditches","comparison":"at_least","amount":30}]},"is_on":true},{"treatment":"new_gravel","effect":{"bridge":100},"is_on":true},{"treatment":"light_grading","effect":{"bridge":100},"is_on":true},{"treatment":"ditch_cleaning","effect":{"bridge":100},"is_on":true},{"treatment":"new_gravel","effect":{"minimum":300},"is_on":true},{"treatment":"heavy_grading","effect":{"minimum":200},"is_on":true},{"treatment":"light_grading","effect":{"minimum":250},"is_on":true},{"treatment":"ditch_cleaning","effect":{"minimum":200},"is_on":true}]}
