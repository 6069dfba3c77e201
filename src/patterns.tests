// What's wrong with the pattern, in the words that follow it in the message.
fn problem(purpose: Purpose, written: Str) -> Text {
  _ = Pattern.parse(written, purpose) catch refusal {
    return refusal.message().strip_prefix("--{purpose.name} '{written}' ")
      else panic("it isn't named")
  }

  "none"
}

test problem {
  :format, "%t"                     => "none"
  :format, "%p %*%s %p%%"           => "none"
  :format, "%M%H%d%b"               => "none"
  :format, "%Y-%m-%d %H:%M:%S.%f%z" => "none"
  :format, ""                       => "is empty"
  :format, "%t %"                   => "ends with a lone %"
  :format, "%t %e"                  => "has the unknown field %e"
  :format, "%t 5% of"               => "has a % that begins no field"
  :format, "%t %é"                  => "has a % that begins no field"
  :format, "%p %%t"                 => "has no time"
  :format, "%t%*%t"                 => "has more than one time"
  :format, "%L %U"                  => "has more than one time"
  :format, "%s.%f"                  => "has more than one time"
  :format, "%t %z"                  => "has more than one time"
  :format, "%b %m %d %H:%M"         => "has the month twice"
  :format, "%z %m %d %H:%M%*%z"     => "has the zone twice"
  :format, "%p %H:%M:%S"            => "has no month"
  :format, "%m %H:%M"               => "has no day"
  :format, "%m %d %M"               => "has no hour"
  :format, "%m %d %H %S"            => "has no minute"
  :format, "%m %d %H:%M.%f"         => "has %f without %S"
  :continues, " "                   => "none"
  :continues, "%*100%%p"            => "none"
  :continues, ""                    => "is empty"
  :continues, "%q"                  => "has the unknown field %q"
  :continues, "at %p"               => "has a field other than %* and %%"
  :continues, "%*%t"                => "has a field other than %* and %%"
}

test "a pattern is cut at each %*, and its runs of text and of spaces are joined" {
  expect Pattern.parse("a%%*\t  %p%*%* %t", :format).segments
    == [[:text("a%*\t".bytes), :blanks, :pid], [], [:blanks, :time(:sought_stamp)]]
}

test "a pattern may have bytes that aren't UTF-8" {
  expect Pattern.parse(system.decode_file_name([0xff]), :continues).segments == [[:text([0xff])]]
}
