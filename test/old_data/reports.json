{"testimony":[{"id":"2026-03-20.hill.m06647dec5337b13ef50a81875f1a910e","date":"2026-03-20","site":"hill","witness_id":"m06647dec5337b13ef50a81875f1a910e","witness":"amina","flags":["after_moonset","possible_planet","changed_answer","incomplete","interpreted","has_slip"],"flags_from_own_words":["after_moonset","unchecked_time","possible_planet","incomplete","has_slip"],"answers":[{"number":1,"topic":"time","question":"What time was it when you first saw it? If you don't know, it's fine to say so.","is_correction":false,"is_slip":false,"words":"7:10 pm, from the roof","clarity":"vague","understood_as":null,"given_at":"2027-01-07T17:10:58.895Z"},{"number":2,"topic":"time","question":"Can you give the time by the clock, with am or pm, or as minutes before or after sunset? If you don't know, it's fine to say so.","is_correction":false,"is_slip":false,"words":"6:20 pm","clarity":"clear","understood_as":"6:20 pm","given_at":"2027-01-07T17:10:58.905Z"},{"number":3,"topic":"direction","question":"Which way were you facing when you saw it? If you don't know, it's fine to say so.","is_correction":false,"is_slip":true,"words":"southeast","clarity":"clear","understood_as":"bearing 135°","given_at":"2027-01-07T17:10:58.915Z"},{"number":4,"topic":"direction","question":null,"is_correction":true,"is_slip":false,"words":"southwest","clarity":"clear","understood_as":"bearing 225°","given_at":"2027-01-07T17:10:58.924Z"},{"number":5,"topic":"height","question":"How far from the horizon was it? You can count fingers or fists, held at arm's length. If you don't know, it's fine to say so.","is_correction":false,"is_slip":false,"words":"three fists","clarity":"clear","understood_as":"30° above the horizon","given_at":"2027-01-07T17:10:58.933Z"}],"interpretations":[{"answer":1,"meaning":"6:40 pm","understood_as":"6:40 pm","recorded_by":"chair","recorded_at":"2027-01-07T17:10:59.046Z"}],"answers_after_moonset":[1],"sunset":"18:00","moonset":"18:50","as_first_given":{"time":"18:40","moon":{"position":{"time":"18:40","azimuth":264.00,"altitude":2.00,"tilt":154.00},"direction":{"reported":225,"expected":264.00,"off_by":39.00,"margin":23,"is_within_margin":false},"height":{"reported":30,"expected":2.00,"off_by":28.00,"margin":10,"is_within_margin":false},"tilt":null},"planets":[{"name":"Venus","fit":{"position":{"time":"18:40","azimuth":229.00,"altitude":26.00},"direction":{"reported":225,"expected":229.00,"off_by":4.00,"margin":23,"is_within_margin":true},"height":{"reported":30,"expected":26.00,"off_by":4.00,"margin":10,"is_within_margin":true},"tilt":null},"is_possible_confusion":true,"is_closer_than_moon":true}]},"as_it_stands":{"time":"18:20","moon":{"position":{"time":"18:20","azimuth":262.00,"altitude":6.00,"tilt":152.00},"direction":{"reported":225,"expected":262.00,"off_by":37.00,"margin":23,"is_within_margin":false},"height":{"reported":30,"expected":6.00,"off_by":24.00,"margin":10,"is_within_margin":false},"tilt":null},"planets":[{"name":"Venus","fit":{"position":{"time":"18:20","azimuth":227.00,"altitude":30.00},"direction":{"reported":225,"expected":227.00,"off_by":2.00,"margin":23,"is_within_margin":true},"height":{"reported":30,"expected":30.00,"off_by":0.00,"margin":10,"is_within_margin":true},"tilt":null},"is_possible_confusion":true,"is_closer_than_moon":true}]},"agreement":{"other_witnesses":0,"topics":[{"topic":"time","agree":0,"differ":0},{"topic":"direction","agree":0,"differ":0},{"topic":"height","agree":0,"differ":0},{"topic":"tilt","agree":0,"differ":0}],"closest":[]},"basis":{"answers":5,"sky_revision":1,"interpretations":1},"standing":{"verdict":"rejected","has_changed_since":false},"rulings":[{"verdict":"rejected","reason":"It was Venus","basis":{"answers":5,"sky_revision":1,"interpretations":1},"flags":["after_moonset","possible_planet","changed_answer","incomplete","interpreted","has_slip"],"recorded_by":"chair","recorded_at":"2027-01-07T17:10:59.086Z"}]}],"next":null}