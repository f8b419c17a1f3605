// Patterns, machines and motors that the commands refuse.
import server/scenarios
import ./main { juggler, refusal }

with scenarios

test "a pattern that lands two balls in one cup is rejected" {
  expect juggler("plan 43")
    == refusal("the balls thrown on beats 1 and 2 both land in the left cup on beat 5")
}

test "the other patterns that can't be juggled are rejected too" {
  expect juggler("run 30")
    == refusal("the ball thrown on beat 1 lands on beat 4, where a 0 says that the cup is empty")
  expect juggler("watch 00") == refusal("the pattern has no balls in it")
  expect juggler("compare 3+3")
    == refusal("'+' isn't a throw. Write 0 to 9, or a to z for 10 to 35")
}

test "a machine that can't be built is a usage error" {
  expect juggler("plan 3 {each("--beat 0", "--ball 80", "--carry 260")}").exit_code == 2
}

test "motors that are too weak are refused, with what it would take" {
  expect juggler("plan 441") == refusal("the throw on beat 3 needs --speed 4375")
  expect juggler("plan 3 --accel 9")
    == refusal("the left cup can't finish its throw stroke in time on beat 1. It takes --accel 10")
  expect juggler("plan 3 --accel 10").exit_code == 0
}
