{"word":"bank","senses":{"all":[{"number":"1","gloss":"slope","fate":{"merged":["s4",{"by":"ed","at":"2027-01-09T11:48:17.548184Z"}]}},{"number":"1","gloss":"lender","fate":"live"},{"number":"3","gloss":"oars","fate":{"merged":["s4",{"by":"ed","at":"2027-01-09T11:48:17.548184Z"}]}},{"number":"1","gloss":"heap","fate":{"split":[[{"sense":"s5","criterion":{"stated":"river and not since:1700 or source:wal*","alternatives":[[{"condition":{"text_has":{"words":["river"],"is_prefix":false}},"is_negated":false},{"condition":{"since":1700},"is_negated":true}],[{"condition":{"source_has":{"words":["wal"],"is_prefix":true}},"is_negated":false}]]}},{"sense":"s6","criterion":{"stated":"\"of cloud\" and before:1800","alternatives":[[{"condition":{"text_has":{"words":["of","cloud"],"is_prefix":false}},"is_negated":false},{"condition":{"before":1800},"is_negated":false}]]}},{"sense":"s7"}],{"by":"ed","at":"2027-01-09T11:48:17.549367Z"}]}},{"number":"2","gloss":"riverside","fate":"live"},{"number":"3","gloss":"cloud","fate":"live"},{"number":"4","gloss":"other","fate":"live"}]},"batches":[{"taken":{"reader":"ann","numbering":[{"number":"1","sense":"s1"},{"number":"2","sense":"s2"},{"number":"3","sense":"s3"}],"is_review":false}},"waiting","closed",{"taken":{"reader":"cy","numbering":[{"number":"1","sense":"s2"},{"number":"2","sense":"s5"},{"number":"3","sense":"s6"},{"number":"4","sense":"s7"}],"is_review":true}}],"quotations":[{"citation":{"date":{"first":1605,"last":1605},"source":"Bacon","text":"the river bank"},"place":{"sense":"s5"},"history":[{"step":{"added":"b1"},"stamp":{"by":"ed","at":"2027-01-09T11:48:17.545796Z"}},{"step":{"taken":"b1"},"stamp":{"by":"ann","at":"2027-01-09T11:48:17.546992Z"}},{"step":{"filed":["b1",{"number":"1"},"s1"]},"stamp":{"by":"ann","at":"2027-01-09T11:48:17.550597Z"}},{"step":{"redirected":{"merged":["s1","s4"]}},"stamp":{"by":"ann","at":"2027-01-09T11:48:17.550597Z"}},{"step":{"redirected":{"picked":["s4","s5"]}},"stamp":{"by":"ann","at":"2027-01-09T11:48:17.550597Z"}}]},{"citation":{"date":{"first":1776,"last":1776},"source":"Smith","text":"a bank of cloud"},"place":{"batch":"b1"},"history":[{"step":{"added":"b1"},"stamp":{"by":"ed","at":"2027-01-09T11:48:17.545796Z"}},{"step":{"taken":"b1"},"stamp":{"by":"ann","at":"2027-01-09T11:48:17.546992Z"}}]},{"citation":{"text":"cloud over the river bank"},"place":"review","history":[{"step":{"added":"b1"},"stamp":{"by":"ed","at":"2027-01-09T11:48:17.545796Z"}},{"step":{"taken":"b1"},"stamp":{"by":"ann","at":"2027-01-09T11:48:17.546992Z"}},{"step":{"filed":["b1",{"number":"3"},"s3"]},"stamp":{"by":"ann","at":"2027-01-09T11:48:17.550597Z"}},{"step":{"redirected":{"merged":["s3","s4"]}},"stamp":{"by":"ann","at":"2027-01-09T11:48:17.550597Z"}},{"step":{"redirected":{"undecided":["s4",[{"sense":"s5","verdict":"unknown"},{"sense":"s6","verdict":"no"},{"sense":"s7"}]]}},"stamp":{"by":"ann","at":"2027-01-09T11:48:17.550597Z"}},{"step":{"taken":"b3"},"stamp":{"by":"bo","at":"2027-01-09T11:48:17.552986Z"}},{"step":{"released":"b3"},"stamp":{"by":"ed","at":"2027-01-09T11:48:17.553838Z"}}]},{"citation":{"date":{"first":1850,"last":1850},"source":"Mill","text":"money in the bank"},"place":"review","history":[{"step":{"added":"b1"},"stamp":{"by":"ed","at":"2027-01-09T11:48:17.545796Z"}},{"step":{"taken":"b1"},"stamp":{"by":"ann","at":"2027-01-09T11:48:17.546992Z"}},{"step":{"filed":["b1",{"sense":"s2"},"s2"]},"stamp":{"by":"ann","at":"2027-01-09T11:48:17.550597Z"}},{"step":{"recalled":"s2"},"stamp":{"by":"ed","at":"2027-01-09T11:48:17.552003Z"}}]},{"citation":{"date":{"first":1900,"last":1910},"source":"Wells","text":"a grassy bank"},"place":{"batch":"b4"},"history":[{"step":{"added":"b1"},"stamp":{"by":"ed","at":"2027-01-09T11:48:17.545796Z"}},{"step":{"taken":"b1"},"stamp":{"by":"ann","at":"2027-01-09T11:48:17.546992Z"}},{"step":{"filed":["b1","review",null]},"stamp":{"by":"ann","at":"2027-01-09T11:48:17.550597Z"}},{"step":{"taken":"b4"},"stamp":{"by":"cy","at":"2027-01-09T11:48:17.555912Z"}}]},{"citation":{"date":{"first":1950,"last":1950},"source":"Orwell","text":"the bank closed"},"place":{"batch":"b2"},"history":[{"step":{"added":"b2"},"stamp":{"by":"ed","at":"2027-01-09T11:48:17.545796Z"}}]}]}