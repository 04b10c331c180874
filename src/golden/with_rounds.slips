{"word":"bank","senses":{"all":[{"number":"1","gloss":"a slope or heap","fate":{"split_in_rounds":[{"successors":[{"sense":"s4","criterion":{"stated":"river","alternatives":[[{"condition":{"text_has":{"words":["river"],"is_prefix":false}},"is_negated":false}]]}},{"sense":"s5","criterion":{"stated":"cloud*","alternatives":[[{"condition":{"text_has":{"words":["cloud"],"is_prefix":true}},"is_negated":false}]]}}],"stamp":{"by":"ed","at":"2027-01-09T14:58:06.566184Z"}},{"successors":[{"sense":"s5","criterion":{"stated":"fog or mist","alternatives":[[{"condition":{"text_has":{"words":["fog"],"is_prefix":false}},"is_negated":false}],[{"condition":{"text_has":{"words":["mist"],"is_prefix":false}},"is_negated":false}]]}}],"rest":"s4","stamp":{"by":"flo","at":"2027-01-09T14:58:06.570768Z"}}]}},{"number":"2","gloss":"a place for money","fate":"live"},{"number":"3","gloss":"a row of oars","fate":"live"},{"number":"1a","gloss":"riverside","fate":"live"},{"number":"1b","gloss":"mass of cloud","fate":"live"}]},"batches":[{"taken":{"reader":"ann","numbering":[{"number":"1","sense":"s1"},{"number":"2","sense":"s2"},{"number":"3","sense":"s3"}],"is_review":false}}],"quotations":[{"citation":{"date":{"first":1605,"last":1605},"source":"Bacon","text":"the river bank"},"place":"review","history":[{"step":{"added":"b1"},"stamp":{"by":"ed","at":"2027-01-09T14:58:06.561343Z"}},{"step":{"taken":"b1"},"stamp":{"by":"ann","at":"2027-01-09T14:58:06.563760Z"}},{"step":{"filed":["b1",{"number":"1"},"s1"]},"stamp":{"by":"ann","at":"2027-01-09T14:58:06.568600Z"}},{"step":{"redirected":{"picked":["s1","s4"]}},"stamp":{"by":"ann","at":"2027-01-09T14:58:06.568600Z"}},{"step":{"recalled":"s4"},"stamp":{"by":"ed","at":"2027-01-09T14:58:06.572988Z"}}]},{"citation":{"date":{"first":1776,"last":1776},"source":"Smith","text":"a bank of cloud over the river"},"place":"review","history":[{"step":{"added":"b1"},"stamp":{"by":"ed","at":"2027-01-09T14:58:06.561343Z"}},{"step":{"taken":"b1"},"stamp":{"by":"ann","at":"2027-01-09T14:58:06.563760Z"}},{"step":{"filed":["b1",{"number":"1"},"s1"]},"stamp":{"by":"ann","at":"2027-01-09T14:58:06.568600Z"}},{"step":{"redirected":{"undecided":["s1",[{"sense":"s4","verdict":"yes"},{"sense":"s5","verdict":"yes"}]]}},"stamp":{"by":"ann","at":"2027-01-09T14:58:06.568600Z"}},{"step":{"rerouted":{"undecided_in":["s1",[{"round":2,"findings":[{"sense":"s5","verdict":"no"}]}]]}},"stamp":{"by":"flo","at":"2027-01-09T14:58:06.570768Z"}},{"step":{"redated":[{"first":1767,"last":1767},{"first":1776,"last":1776}]},"stamp":{"by":"flo","at":"2027-01-09T14:58:06.575051Z"}}]},{"citation":{"date":{"first":1850,"last":1850},"source":"Mill","text":"a grassy bank"},"place":{"sense":"s4"},"history":[{"step":{"added":"b1"},"stamp":{"by":"ed","at":"2027-01-09T14:58:06.561343Z"}},{"step":{"taken":"b1"},"stamp":{"by":"ann","at":"2027-01-09T14:58:06.563760Z"}},{"step":{"filed":["b1",{"number":"1"},"s1"]},"stamp":{"by":"ann","at":"2027-01-09T14:58:06.568600Z"}},{"step":{"redirected":{"undecided":["s1",[{"sense":"s4","verdict":"no"},{"sense":"s5","verdict":"no"}]]}},"stamp":{"by":"ann","at":"2027-01-09T14:58:06.568600Z"}},{"step":{"rerouted":{"picked_in":["s1",{"round":2,"into":"s4","is_rest":true}]}},"stamp":{"by":"flo","at":"2027-01-09T14:58:06.570768Z"}}]},{"citation":{"date":{"first":1609,"last":1609},"source":"Dekker","text":"money in the bank"},"place":{"batch":"b1"},"history":[{"step":{"added":"b1"},"stamp":{"by":"ed","at":"2027-01-09T14:58:06.561343Z"}},{"step":{"taken":"b1"},"stamp":{"by":"ann","at":"2027-01-09T14:58:06.563760Z"}}]},{"citation":{"date":{"first":1614,"last":1614},"source":"Raleigh","text":"a bank of oars"},"place":{"batch":"b1"},"history":[{"step":{"added":"b1"},"stamp":{"by":"ed","at":"2027-01-09T14:58:06.561343Z"}},{"step":{"taken":"b1"},"stamp":{"by":"ann","at":"2027-01-09T14:58:06.563760Z"}}]},{"citation":{"date":{"first":1719,"last":1719},"source":"Defoe","text":"a sand bank"},"place":{"batch":"b1"},"history":[{"step":{"added":"b1"},"stamp":{"by":"ed","at":"2027-01-09T14:58:06.561343Z"}},{"step":{"taken":"b1"},"stamp":{"by":"ann","at":"2027-01-09T14:58:06.563760Z"}}]},{"citation":{"date":{"first":1900,"last":1910},"text":"the bank has failed"},"place":{"batch":"b1"},"history":[{"step":{"added":"b1"},"stamp":{"by":"ed","at":"2027-01-09T14:58:06.561343Z"}},{"step":{"taken":"b1"},"stamp":{"by":"ann","at":"2027-01-09T14:58:06.563760Z"}}]}]}