test "each line is read or rejected, and none panics" (command: Command, arguments: List<Text>) {
  line = "{command.name.upper_ascii()} {arguments.join(" ")}"
  _ = parse_greeting(line) catch _ {}
  _ = parse_teacher_request(line) catch _ {}
  _ = parse_pupil_request(line) catch _ {}
}

type Command =
  | pupil
  | enroll
  | lesson
  | put
  | capacity
  | cuts
  | group
  | assign
  | short
  | call
  | got
  | again

test "a number that's too large is rejected" {
  huge = "9".repeat(each(19, 30))
  expect parse_teacher_request("CAPACITY {huge}") fails :bad
  expect parse_pupil_request("GOT art {huge} {"0".repeat(64)}") fails :bad
  expect parse_pupil_request("AGAIN art {huge}") fails :bad
}

test "a span needs two hours, in order" {
  span = each("2027-03-01T09Z", "2027-03-01T09Z/", "2027-03-01T09Z/2027-03-01T11+02", ",", "é/é")
  expect parse_teacher_request("CUTS sumy {span}") fails :bad
}
