test find {
  "Jan  7 12:00:00 host sshd[4127]: hello"    => [4127]
  "12:00:00 UTC [4127] LOG: hello"            => [4127]
  "[error] 4127#4130: *5 open() failed"       => [4127]
  "[core:error] [pid 4127:tid 99] hello"      => [4127]
  `{"pid":4127,"parentPid": "12"}`            => [4127, 12]
  "ppid=12 pid=4127 uid=1000"                 => [12, 4127]
  "_PID=4127 MAINPID=5"                       => [4127, 5]
  "Killed process 4127 (java)"                => [4127]
  "child 4127 exited."                        => [4127]
  "Process (4127) is gone, says PID: 9."      => [4127, 9]
  "systemd[1]: process 4127 failed, pid 4127" => [1, 4127]
  "pid 4194303"                               => [4194303]
}

test "these aren't process numbers" {
  expect find(
    each(
      "",
      "4127",
      "a rapid 5 of 7",
      "pid4127",
      "process 12ms",
      "process 10.0.0.1",
      "process 2027-01-07",
      "items[3].name",
      "cpu [003] idle",
      "pid=0 pid=-1 pid=4194304 pid=99999999999999999999",
    )
  ).is_empty()
}

table Piece | text: Str {
  number    | "4127"
  bracketed | "[12]"
  label     | "pid"
  word      | "a"
  space     | " "
  colon     | ":"
  stop      | "."
  hash      | "#"
}

test "a line has the same numbers however it ends" (pieces: List<Piece>) {
  line = pieces.map(piece => piece.text).join("")
  expect find(line + each("\n", "\r\n", " \n", "\t\n")) == find(line)
}
