fn label_text(counting: Counting, frame: Int) -> Text { counting.label(frame).utf8_lossy() }

test label_text {
  :plain_24, 0         => "00:00:00:00"
  :plain_24, 2_073_599 => "23:59:59:23"
  :plain_25, 900_024   => "10:00:00:24"
  :plain_30, 107_892   => "00:59:56:12"
  :plain_48, 2879      => "00:00:59:47"
  :plain_50, 3000      => "00:01:00:00"
  :plain_60, 3600      => "00:01:00:00"
  :drop_30, 1799       => "00:00:59;29"
  :drop_30, 1800       => "00:01:00;02"
  :drop_30, 17_981     => "00:09:59;29"
  :drop_30, 17_982     => "00:10:00;00"
  :drop_30, 107_892    => "01:00:00;00"
  :drop_30, 2_589_407  => "23:59:59;29"
  :drop_60, 3599       => "00:00:59;59"
  :drop_60, 3600       => "00:01:00;04"
  :drop_60, 5_178_815  => "23:59:59;59"
}

test "a rate has timecodes only if it's one of the nine, and drop frame only at two of them" {
  rates = [24.0, 25.0, 30.0, 48.0, 50.0, 60.0, 23.976, 24_000.0 / 1001.0]
  expect rates.map(rate => countings_at(rate)?.plain.per_second else 0)
    == [24, 25, 30, 48, 50, 60, 24, 24]
  expect rates.all(rate => countings_at(rate) is some(countings) and countings.drop is none)

  expect countings_at(each(29.97, 30_000.0 / 1001.0))
    == Countings { plain: :plain_30, drop: :drop_30 }
  expect countings_at(each(59.94, 60_000.0 / 1001.0))
    == Countings { plain: :plain_60, drop: :drop_60 }
}

test "any other rate has none" {
  rate = each(0.0, -24.0, 12.5, 23.98, 29.971, 48_000.0 / 1001.0, 120.0, F64.infinity(), 0.0 / 0.0)
  expect countings_at(rate) is none
}

test "a timecode is four fields of two digits" {
  time = Timecode { hours: 12, minutes: 34, seconds: 56, frames: 78 }
  expect parse("12:34:56:78") == (time, false) and parse("12:34:56;78") == (time, true)
  expect parse(each("", "1:00:00:00", "00:00:00:000", "00:00:00", "00:00:00:00\n")) is none
}

test "any wrong character makes a timecode malformed" {
  var text = copy "00:00:00:00".bytes
  at = each(0..11)
  text[at] = each(' ', '+', '-', '.', '/', ';', 'a')
  expect (parse(text) is not none) == (at == 8 and text[at] == ';')
}
