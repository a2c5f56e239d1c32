const printing = Problem { cause: :output, message: "printing" }
const reading = Problem { cause: :input, message: "reading" }
const writing = Problem { cause: :output, message: "writing" }

test "a problem on its own is reported" {
  expect Problems {}.reported() == []
  expect Problems { printing }.reported() == [printing]
  expect Problems { reading }.reported() == [reading]
  expect Problems { writing }.reported() == [writing]
}

test "a write's problem hides the capture's" {
  expect Problems { reading, writing }.reported() == [writing]
}

test "a failure to print under --save comes first, and hides nothing" {
  expect Problems { printing, reading }.reported() == [printing, reading]
  expect Problems { printing, writing }.reported() == [printing, writing]
  expect Problems { printing, reading, writing }.reported() == [printing, reading, writing]
}
