import ../src/helpers/samples { worded }

test "a wording only adds to another if its phrase, example and meanings all stay" {
  earlier = worded("salty")
  expect worded("salty", ["good", "bad", "odd", "new"]).only_adds_to(earlier)
  expect not earlier.only_adds_to(worded("salty", ["good", "bad", "odd", "new"]))
  expect not worded("sweet").only_adds_to(earlier)
  expect not Wording { ..earlier, example: "Don't be salty." }.only_adds_to(earlier)
}
