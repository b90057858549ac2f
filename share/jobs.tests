expect job_key(each("J-4471", "j4471", " J 44 71 ", "#J/4471.", "J-004471")) == "J-4471"
expect job_key(each("W.O. 100", "wo100")) == "WO-100"
expect job_key(each("4471/2", "4471 - 02", "4471.2")) == "4471-2"
expect job_key("44712") == "44712"
expect job_key("000") == "0"
expect job_key("4471a") == "4471-A"

expect is_job_number(each("7", "J-4471", "wo 12/3"))
expect not is_job_number(each("", " ", "---", "none", "J–4471", "Ј4471", "4471\n", "1".repeat(31)))

test "different numbers never share a key" (job: u32, line: u8) {
  expect job_key("J{job}/{line}") == "J-{job}-{line}"
}

test "a key is its own key, so it finds its job when it's typed in" (number: Text) {
  expect job_key(job_key(number)) == job_key(number)
}
