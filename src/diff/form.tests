test "a line needs one of the words, a digest, a size and a plain path" {
  digest = "ab".repeat(32)
  expect is_line(
    "{each("added", "changed", "removed")} {digest} 3 {each("a", "a b/%FF%25")}",
    :difference,
  )
  expect not is_line("{each("", "Added", "add", "added ")} {digest} 3 a", :difference)
  expect not is_line(
    "added {digest} {each("3", "3 ", "3 ../a", "3 /a", "3 a\r", "-3 a", "a")}",
    :difference,
  )
}

test "only a preview has a heading, and lines that are pending" {
  difference = "added {"ab".repeat(32)} 3 a"
  heading = each("quiet", "busy")
  pending = "pending {each("a", "a b/%FF%25")}"
  expect is_line(heading, :heading) and is_line(pending, :verdict) and is_line(difference, :verdict)
  expect not is_line(each("", "busy week", "quiet\r", difference, pending), :heading)
  expect not is_line(each(heading, pending), :difference)
}

test "a pending line needs a plain path" {
  expect not is_line("pending{each("", " ", " ../a", " a\r", " 100%", "a")}", :verdict)
  expect not is_line("busy", :verdict)
}
