import ./citation { parse_lines }
import ./criteria
import ./senses { Draft, s, stamp }

// Splits s1 into s2, s3 and so on, with these tests. An empty one stands for no test.
fn split_by(tests: [Str]) -> Senses {
  var all = Senses.new(), drafts = List<Draft>()
  _ = all.define("1", "whole")
  for at, stated in tests {
    criterion = if stated.is_empty() { none } else { criteria.parse(stated) }
    drafts.push(Draft { number: "1.{at}", gloss: "part", criterion })
  }

  all.split(s(1), drafts, stamp)
  all
}

fn by_first_tests(into: SenseId) -> Hop { :picked(s(1), Pick { round: 1, into, is_rest: false }) }

fn route_undated(all: Senses, text: Str) -> Route { route(all, s(1), parse_lines("\t\t{text}")[0]) }

test "a split moves a quotation that passes exactly one test" {
  all = split_by(["river", "money"])
  expect route_undated(all, "river bank") == Route { hops: [by_first_tests(s(2))], end: s(2) }
  expect route_undated(all, "money bank").end == s(3)
  expect route_undated(all, each("river of money", "bank")).end is none
}

test "a test that can't be decided stands in the way of one that passes" {
  findings: List<Finding> = [
    Finding { sense: s(2), verdict: :yes },
    Finding { sense: s(3), verdict: :unknown },
  ]
  expect route_undated(split_by(["river", "since:1900"]), "river bank")
    == Route { hops: [:undecided(s(1), [Trial { round: 1, findings }])], end: none }
}

test "a successor with no test is never picked, even when it's all that's left" {
  all = split_by(["", "money"])
  expect route_undated(all, "river bank").end is none
  expect route_undated(all, "money bank").end == s(3)
}

test "a filing follows a chain of splits and merges" {
  var all = split_by(["river", "money", "cloud"])
  _ = all.merge([s(2), s(4)], "2", "a heap", stamp)
  expect route_undated(all, "cloud bank")
    == Route { hops: [by_first_tests(s(4)), :merged(s(4), s(5))], end: s(5) }
}

test "an ambiguous split isn't passed even if its halves have been merged again" {
  var all = split_by(["river", "money"])
  _ = all.merge([s(2), s(3)], "1", "whole again", stamp)
  expect route_undated(all, "bank").end is none
}

test "a character that nobody can see doesn't decide a split" {
  all = split_by(["river", "riverside"])
  expect route_undated(all, "the river\u{ad}side bank").end == s(3)
  expect route_undated(all, "I \u{2764}\u{fe0f}river banks").end == s(2)
}

// Adds a round to the split of s1, with these tests for s2, s3 and so on.
fn Senses.add_round(edit self, tests: [Str], rest: SenseId? = none) {
  var successors = List<Successor>()
  for at, stated in tests {
    if not stated.is_empty() {
      successors.push(Successor { sense: s(at + 2), criterion: criteria.parse(stated) })
    }
  }

  _ = @refine(s(1), Round { successors, rest, stamp })
}

test "a later round is tried if no test passes or two do, and overturns no pick" {
  var all = split_by(["river", "money"])
  all.add_round(["", "bank"])
  expect route_undated(all, each("bank", "bank by the river of money")).hops
    == [:picked(s(1), Pick { round: 2, into: s(3), is_rest: false })]
  expect route_undated(all, "river bank").hops == [by_first_tests(s(2))]
}

test "a test that might pass shuts out the later rounds and the rest, unless two others do pass" {
  var all = split_by(["river", "money", "since:1900"])
  all.add_round(["bank"], rest: s(3))
  expect route_undated(all, each("bank", "river bank", "heap")).hops
    is [:undecided(_, [Trial { round: 1, .. }])]
  expect route_undated(all, "bank by the river of money").end == s(2)
}

test "the rest is only for what has failed every test so far" {
  var all = split_by(["river", "money", ""])
  all.add_round(["mud", "gold"])
  all.add_round([], rest: s(4))
  expect route_undated(all, "bank").hops
    == [:picked(s(1), Pick { round: 3, into: s(4), is_rest: true })]
  expect route_undated(all, each("river of money", "mud and gold")).end is none

  all.add_round(["", "bank"])
  expect route_undated(all, "bank").end == s(4)
  expect route_undated(all, "bank of mud and gold").end == s(3)
}

test "a test that might pass isn't guessed at, even if its successor is also the rest" {
  var all = split_by(["river", "money"])
  all.add_round(["since:1900"], rest: s(2))
  expect route_undated(all, "bank").end is none
}

test "a quotation that's left for review has the verdicts of just the rounds that were tried" {
  var all = split_by(["river", ""])
  all.add_round(["", "source:Mill"])
  all.add_round(["bank"])
  first: List<Finding> = [
    Finding { sense: s(2), verdict: :no },
    Finding { sense: s(3), verdict: none },
  ]
  trials: List<Trial> = [
    Trial { round: 1, findings: first },
    Trial { round: 2, findings: [Finding { sense: s(3), verdict: :unknown }] },
  ]
  expect route_undated(all, "bank") == Route { hops: [:undecided(s(1), trials)], end: none }
}
