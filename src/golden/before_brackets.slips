{"word":"bank","senses":{"all":[{"number":"1","gloss":"a slope","fate":{"split_in_rounds":[{"successors":[{"sense":"s4","criterion":{"stated":"\"ri[v]er\"","alternatives":[[{"condition":{"text_has":{"words":["ri","v","er"],"is_prefix":false}},"is_negated":false}]]}},{"sense":"s5"}],"rest":"s5","stamp":{"by":"ed","at":"2027-01-09T14:32:20.957557Z"}}]}},{"number":"2","gloss":"a shore","fate":{"split_in_rounds":[{"successors":[{"sense":"s6","criterion":{"stated":"İzmir","alternatives":[[{"condition":{"text_has":{"words":["i̇zmir"],"is_prefix":false}},"is_negated":false}]]}},{"sense":"s7"}],"rest":"s7","stamp":{"by":"ed","at":"2027-01-09T14:32:20.959309Z"}}]}},{"number":"3","gloss":"a lender","fate":{"split":[[{"sense":"s8","criterion":{"stated":"source:Bacon","alternatives":[[{"condition":{"source_has":{"words":["bacon"],"is_prefix":false}},"is_negated":false}]]}},{"sense":"s9"}],{"by":"ed","at":"2027-01-09T14:32:20.961065Z"}]}},{"number":"1a","gloss":"riverside","fate":"live"},{"number":"1b","gloss":"other","fate":"live"},{"number":"2a","gloss":"of a city","fate":"live"},{"number":"2b","gloss":"other","fate":"live"},{"number":"3a","gloss":"in Bacon","fate":"live"},{"number":"3b","gloss":"other","fate":"live"}]},"batches":[{"taken":{"reader":"ann","numbering":[{"number":"1","sense":"s1"},{"number":"2","sense":"s2"},{"number":"3","sense":"s3"}],"is_review":false}}],"quotations":[{"citation":{"date":{"first":1900,"last":1900},"source":"A","text":"the river bank"},"place":{"batch":"b1"},"history":[{"step":{"added":"b1"},"stamp":{"by":"ed","at":"2027-01-09T14:32:20.953994Z"}},{"step":{"taken":"b1"},"stamp":{"by":"ann","at":"2027-01-09T14:32:20.955782Z"}}]},{"citation":{"date":{"first":1900,"last":1900},"source":"A","text":"the ri[v]er bank"},"place":{"batch":"b1"},"history":[{"step":{"added":"b1"},"stamp":{"by":"ed","at":"2027-01-09T14:32:20.953994Z"}},{"step":{"taken":"b1"},"stamp":{"by":"ann","at":"2027-01-09T14:32:20.955782Z"}}]},{"citation":{"date":{"first":1900,"last":1900},"source":"A","text":"İzmir kıyısı"},"place":{"batch":"b1"},"history":[{"step":{"added":"b1"},"stamp":{"by":"ed","at":"2027-01-09T14:32:20.953994Z"}},{"step":{"taken":"b1"},"stamp":{"by":"ann","at":"2027-01-09T14:32:20.955782Z"}}]},{"citation":{"date":{"first":1900,"last":1900},"source":"A","text":"IZMIR KIYISI"},"place":{"batch":"b1"},"history":[{"step":{"added":"b1"},"stamp":{"by":"ed","at":"2027-01-09T14:32:20.953994Z"}},{"step":{"taken":"b1"},"stamp":{"by":"ann","at":"2027-01-09T14:32:20.955782Z"}}]},{"citation":{"date":{"first":1605,"last":1605},"source":"?","text":"the bank lent it"},"place":"review","history":[{"step":{"added":"b1"},"stamp":{"by":"ed","at":"2027-01-09T14:32:20.953994Z"}},{"step":{"taken":"b1"},"stamp":{"by":"ann","at":"2027-01-09T14:32:20.955782Z"}},{"step":{"filed":["b1",{"number":"3"},"s3"]},"stamp":{"by":"ann","at":"2027-01-09T14:32:20.962625Z"}},{"step":{"redirected":{"undecided":["s3",[{"sense":"s8","verdict":"no"},{"sense":"s9"}]]}},"stamp":{"by":"ann","at":"2027-01-09T14:32:20.962625Z"}}]},{"citation":{"date":{"first":1605,"last":1605},"source":"[?]","text":"the bank failed"},"place":"review","history":[{"step":{"added":"b1"},"stamp":{"by":"ed","at":"2027-01-09T14:32:20.953994Z"}},{"step":{"taken":"b1"},"stamp":{"by":"ann","at":"2027-01-09T14:32:20.955782Z"}},{"step":{"filed":["b1",{"number":"3"},"s3"]},"stamp":{"by":"ann","at":"2027-01-09T14:32:20.962625Z"}},{"step":{"redirected":{"undecided":["s3",[{"sense":"s8","verdict":"no"},{"sense":"s9"}]]}},"stamp":{"by":"ann","at":"2027-01-09T14:32:20.962625Z"}}]},{"citation":{"date":{"first":1605,"last":1605},"source":"?","text":"the bank closed"},"place":{"batch":"b1"},"history":[{"step":{"added":"b1"},"stamp":{"by":"ed","at":"2027-01-09T14:32:20.953994Z"}},{"step":{"taken":"b1"},"stamp":{"by":"ann","at":"2027-01-09T14:32:20.955782Z"}}]}]}