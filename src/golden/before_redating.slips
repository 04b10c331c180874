{"word":"bank","senses":{"all":[{"number":"1","gloss":"a slope or heap","fate":"live"},{"number":"2","gloss":"a place for money","fate":{"split":[[{"sense":"s3","criterion":{"stated":"before:1700","alternatives":[[{"condition":{"before":1700},"is_negated":false}]]}},{"sense":"s4","criterion":{"stated":"since:1700","alternatives":[[{"condition":{"since":1700},"is_negated":false}]]}}],{"by":"ed","at":"2027-01-09T13:37:21.025702Z"}]}},{"number":"2a","gloss":"a money-changer's table","fate":"live"},{"number":"2b","gloss":"a financial house","fate":"live"}]},"batches":[{"taken":{"reader":"ann","numbering":[{"number":"1","sense":"s1"},{"number":"2","sense":"s2"}],"is_review":false}}],"quotations":[{"citation":{"date":{"first":1905,"last":1905},"source":"Bacon","text":"the river bank"},"place":{"sense":"s1"},"history":[{"step":{"added":"b1"},"stamp":{"by":"ed","at":"2027-01-09T13:37:21.022595Z"}},{"step":{"taken":"b1"},"stamp":{"by":"ann","at":"2027-01-09T13:37:21.023661Z"}},{"step":{"filed":["b1",{"number":"1"},"s1"]},"stamp":{"by":"ann","at":"2027-01-09T13:37:21.024708Z"}}]},{"citation":{"date":{"first":1776,"last":1776},"source":"Smith","text":"upon the bank"},"place":"review","history":[{"step":{"added":"b1"},"stamp":{"by":"ed","at":"2027-01-09T13:37:21.022595Z"}},{"step":{"taken":"b1"},"stamp":{"by":"ann","at":"2027-01-09T13:37:21.023661Z"}},{"step":{"filed":["b1","review",null]},"stamp":{"by":"ann","at":"2027-01-09T13:37:21.024708Z"}}]},{"citation":{"source":"Dekker","text":"money laid in the bank"},"place":{"batch":"b1"},"history":[{"step":{"added":"b1"},"stamp":{"by":"ed","at":"2027-01-09T13:37:21.022595Z"}},{"step":{"taken":"b1"},"stamp":{"by":"ann","at":"2027-01-09T13:37:21.023661Z"}}]},{"citation":{"date":{"first":1850,"last":1850},"source":"Mill","text":"the bank has failed"},"place":{"batch":"b1"},"history":[{"step":{"added":"b1"},"stamp":{"by":"ed","at":"2027-01-09T13:37:21.022595Z"}},{"step":{"taken":"b1"},"stamp":{"by":"ann","at":"2027-01-09T13:37:21.023661Z"}}]}]}