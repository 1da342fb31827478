test "a service's time is any quarter hour, but only one past the hour needs a doubt" {
  (mark, minutes) = (each(":", "."), each(0..60))
  text = "10{mark}{minutes.zero_pad(2)} Mass"
  expect starts_with_time(text, :twenty_four_hour) == (minutes % 15 == 0)
  expect (skip_quarter_hour(text) is not none) == (minutes % 15 == 0 and minutes > 0)
}

test "a number and a range count different words" {
  (words, after_number, after_range) = each(
    ("hymns vs chapters", true, true),
    ("and or to through Hymns", false, false),
    ("f ff v vv verse verses", false, true),
    ("is are may can will if when for instead only", true, false),
  )
  for word in words.words() {
    expect (word, starts_with_count("2 {word}")) == (word, after_number)
    expect (word, starts_with_counted(" {word}", :range)) == (word, after_range)
  }
}

expect not starts_with_count("2hymns")
