test "a refusal says what was wrong, and where" {
  trapped = Trapped { stage: "dial" }
  expect "{trapped}" == `the wait might never finish, since stage "dial" is trapped`
  expect "{Invalid.not_positive("the mean", Fraction(-1, 2))}"
    == "the mean is -1/2, and has to be above 0"
  expect "{Invalid.unknown_stage("dail")}" == `no stage is named "dail"`
  expect "{Invalid.branches_exceed_one("dial")}"
    == `the chances after stage "dial" add up to more than 1`
  expect "{Invalid.not_an_elapsed_time(-1.5)}"
    == "an elapsed time is finite and at least 0, and -1.5 isn't"
}
