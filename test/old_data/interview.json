{"next_question":{"number":6,"topic":"tilt","cause":"opening","wording":"What did it look like? If it had a bright edge, which way did that face? If you don't know, it's fine to say so."},"answers":[{"number":1,"topic":"time","question":"What time was it when you first saw it? If you don't know, it's fine to say so.","is_correction":false,"is_slip":false,"words":"7:10 pm, from the roof","clarity":"vague","understood_as":null,"given_at":"2027-01-07T17:10:58.895Z"},{"number":2,"topic":"time","question":"Can you give the time by the clock, with am or pm, or as minutes before or after sunset? If you don't know, it's fine to say so.","is_correction":false,"is_slip":false,"words":"6:20 pm","clarity":"clear","understood_as":"6:20 pm","given_at":"2027-01-07T17:10:58.905Z"},{"number":3,"topic":"direction","question":"Which way were you facing when you saw it? If you don't know, it's fine to say so.","is_correction":false,"is_slip":true,"words":"southeast","clarity":"clear","understood_as":"bearing 135°","given_at":"2027-01-07T17:10:58.915Z"},{"number":4,"topic":"direction","question":null,"is_correction":true,"is_slip":false,"words":"southwest","clarity":"clear","understood_as":"bearing 225°","given_at":"2027-01-07T17:10:58.924Z"},{"number":5,"topic":"height","question":"How far from the horizon was it? You can count fingers or fists, held at arm's length. If you don't know, it's fine to say so.","is_correction":false,"is_slip":false,"words":"three fists","clarity":"clear","understood_as":"30° above the horizon","given_at":"2027-01-07T17:10:58.933Z"}]}