{"word":"bank","senses":{"all":[{"number":"1","gloss":"a slope or heap","fate":{"split":[[{"sense":"s3","criterion":{"stated":"river","alternatives":[[{"condition":{"text_has":{"words":["river"],"is_prefix":false}},"is_negated":false}]]}},{"sense":"s4","criterion":{"stated":"cloud*","alternatives":[[{"condition":{"text_has":{"words":["cloud"],"is_prefix":true}},"is_negated":false}]]}}],{"by":"ed","at":"2027-01-09T13:05:38.964213Z"}]}},{"number":"2","gloss":"a haze","fate":{"merged":["s5",{"by":"ed","at":"2027-01-09T13:05:38.974188Z"}]}},{"number":"1a","gloss":"a slope","fate":"live"},{"number":"1b","gloss":"a mass of cloud","fate":{"merged":["s5",{"by":"ed","at":"2027-01-09T13:05:38.974188Z"}]}},{"number":"2","gloss":"cloud or haze","fate":"live"}]},"batches":[{"taken":{"reader":"ann","numbering":[{"number":"1","sense":"s1"},{"number":"2","sense":"s2"}],"is_review":false}},{"taken":{"reader":"bo","numbering":[{"number":"2","sense":"s2"},{"number":"1a","sense":"s3"},{"number":"1b","sense":"s4"}],"is_review":true}}],"quotations":[{"citation":{"date":{"first":1605,"last":1605},"source":"Bacon","text":"the river bank"},"place":{"sense":"s3"},"history":[{"step":{"added":"b1"},"stamp":{"by":"ed","at":"2027-01-09T13:05:38.955151Z"}},{"step":{"taken":"b1"},"stamp":{"by":"ann","at":"2027-01-09T13:05:38.958645Z"}},{"step":{"filed":["b1",{"number":"1"},"s1"]},"stamp":{"by":"ann","at":"2027-01-09T13:05:38.971048Z"}},{"step":{"redirected":{"picked":["s1","s3"]}},"stamp":{"by":"ann","at":"2027-01-09T13:05:38.971048Z"}}]},{"citation":{"date":{"first":1776,"last":1776},"source":"Smith","text":"a bank of cloud over the river"},"place":"review","history":[{"step":{"added":"b1"},"stamp":{"by":"ed","at":"2027-01-09T13:05:38.955151Z"}},{"step":{"taken":"b1"},"stamp":{"by":"ann","at":"2027-01-09T13:05:38.958645Z"}},{"step":{"filed":["b1",{"number":"1"},"s1"]},"stamp":{"by":"ann","at":"2027-01-09T13:05:38.971048Z"}},{"step":{"redirected":{"undecided":["s1",[{"sense":"s3","verdict":"yes"},{"sense":"s4","verdict":"yes"}]]}},"stamp":{"by":"ann","at":"2027-01-09T13:05:38.971048Z"}}]},{"citation":{"date":{"first":1850,"last":1850},"source":"Mill","text":"a bank of fog"},"place":"review","history":[{"step":{"added":"b1"},"stamp":{"by":"ed","at":"2027-01-09T13:05:38.955151Z"}},{"step":{"taken":"b1"},"stamp":{"by":"ann","at":"2027-01-09T13:05:38.958645Z"}},{"step":{"filed":["b1",{"number":"1"},"s1"]},"stamp":{"by":"ann","at":"2027-01-09T13:05:38.971048Z"}},{"step":{"redirected":{"undecided":["s1",[{"sense":"s3","verdict":"no"},{"sense":"s4","verdict":"no"}]]}},"stamp":{"by":"ann","at":"2027-01-09T13:05:38.971048Z"}}]},{"citation":{"date":{"first":1700,"last":1700},"source":"Dampier","text":"a bank of sand"},"place":"review","history":[{"step":{"added":"b1"},"stamp":{"by":"ed","at":"2027-01-09T13:05:38.955151Z"}},{"step":{"taken":"b1"},"stamp":{"by":"ann","at":"2027-01-09T13:05:38.958645Z"}},{"step":{"filed":["b1",{"number":"1"},"s1"]},"stamp":{"by":"ann","at":"2027-01-09T13:05:38.971048Z"}},{"step":{"redirected":{"undecided":["s1",[{"sense":"s3","verdict":"no"},{"sense":"s4","verdict":"no"}]]}},"stamp":{"by":"ann","at":"2027-01-09T13:05:38.971048Z"}}]},{"citation":{"source":"Anon","text":"a steep bank"},"place":"review","history":[{"step":{"added":"b1"},"stamp":{"by":"ed","at":"2027-01-09T13:05:38.955151Z"}},{"step":{"taken":"b1"},"stamp":{"by":"ann","at":"2027-01-09T13:05:38.958645Z"}},{"step":{"filed":["b1",{"number":"1"},"s1"]},"stamp":{"by":"ann","at":"2027-01-09T13:05:38.971048Z"}},{"step":{"redirected":{"undecided":["s1",[{"sense":"s3","verdict":"no"},{"sense":"s4","verdict":"no"}]]}},"stamp":{"by":"ann","at":"2027-01-09T13:05:38.971048Z"}}]},{"citation":{"date":{"first":1900,"last":1900},"source":"Hardy","text":"a bank of mist"},"place":"review","history":[{"step":{"added":"b1"},"stamp":{"by":"ed","at":"2027-01-09T13:05:38.955151Z"}},{"step":{"taken":"b1"},"stamp":{"by":"ann","at":"2027-01-09T13:05:38.958645Z"}},{"step":{"filed":["b1","review",null]},"stamp":{"by":"ann","at":"2027-01-09T13:05:38.971048Z"}}]},{"citation":{"date":{"first":1820,"last":1820},"source":"Keats","text":"a bank of fog at dawn"},"place":{"batch":"b2"},"history":[{"step":{"added":"b1"},"stamp":{"by":"ed","at":"2027-01-09T13:05:38.955151Z"}},{"step":{"taken":"b1"},"stamp":{"by":"ann","at":"2027-01-09T13:05:38.958645Z"}},{"step":{"filed":["b1",{"number":"1"},"s1"]},"stamp":{"by":"ann","at":"2027-01-09T13:05:38.961882Z"}},{"step":{"redirected":{"undecided":["s1",[{"sense":"s3","verdict":"no"},{"sense":"s4","verdict":"no"}]]}},"stamp":{"by":"ed","at":"2027-01-09T13:05:38.964213Z"}},{"step":{"taken":"b2"},"stamp":{"by":"bo","at":"2027-01-09T13:05:38.967769Z"}}]},{"citation":{"date":{"first":1880,"last":1880},"source":"Twain","text":"a fog bank"},"place":{"batch":"b1"},"history":[{"step":{"added":"b1"},"stamp":{"by":"ed","at":"2027-01-09T13:05:38.955151Z"}},{"step":{"taken":"b1"},"stamp":{"by":"ann","at":"2027-01-09T13:05:38.958645Z"}}]},{"citation":{"date":{"first":1790,"last":1790},"source":"Cook","text":"a grassy bank"},"place":{"batch":"b1"},"history":[{"step":{"added":"b1"},"stamp":{"by":"ed","at":"2027-01-09T13:05:38.955151Z"}},{"step":{"taken":"b1"},"stamp":{"by":"ann","at":"2027-01-09T13:05:38.958645Z"}}]}]}