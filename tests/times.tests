// Tells a reading from the times, dates and counts beside it.

import /scripture { Reader }
import /src/canon { Book }
import /src/problem { Problem }
import /src/sample
import ./helpers { expect_flag, expect_rewrite, flag_of, found, numbers_flag }
import ./tables { long_chapters, reader_of, sample_reader, with_thessalonians }

test "a time, a date or a count after a reference isn't one of its verses" {
  joint = each(", ", "; ", " - ", " and ", ". ", ": ")
  prose = each(
    "10am",
    "9.30 a.m. Mass",
    "7-8:30 PM",
    "12 noon",
    "7 January 2027",
    "7 Jan 10am",
    "3rd Sunday",
  )
  expect sample_reader.rewrite("Mt 5,1-3.20{joint}{prose}").text
    == "Matthew 5:1-3, 20{joint}{prose}"
  expect sample_reader.rewrite("Mt 5:20{joint}{prose}").text == "Matthew 5:20{joint}{prose}"
  expect found("Mt 5:20{joint}{prose}") == ["Mt 5:20 = Matthew 5:20"]
}

test "a service's time needs no am or pm" {
  expect found("Lk 2:1-14, 10:30 Mass") == ["Lk 2:1-14 = Luke 2:1-14"]
  expect found("Jn 3:16 Mass") == ["Jn 3:16 = John 3:16"]
}

test "a time after a reference may be on the 24-hour clock" {
  expect found("Jn 3:16, {each("18:30 Mass", "18:30 pm")}") == ["Jn 3:16 = John 3:16"]
  expect found("Lk 22:15 Eucharist") == ["Lk 22:15 = Luke 22:15"]
}

test "the first of several times or days isn't added to a reading" {
  (typed, prose) = each(
    ("Mk 1; 9", " and 11am"),
    ("Jn 3:16, 9", " to 11 am"),
    ("Mk 1, 7-14", " January"),
    ("Jn 3:16, 7", " January 10:30"),
  )
  expect found("{typed}{prose}") == ["{typed} {numbers_flag}"]
}

test "a count is told from a verse by its joint and its size" {
  expect found("Ps 23{each(" and ", "; ", ". ", " - ")}2 hymns") == ["Ps 23 = Psalm 23"]
  expect found("Ps 2 and 2 hymns") == ["Ps 2 = Psalm 2"]
  expect found("Mt 5:1: 9 lessons") == ["Mt 5:1 = Matthew 5:1"]
  expect found("Jn 3: 16 says") == ["Jn 3: 16 = John 3:16"]
  expect found("Ps 23 and 24 are sung") == ["Ps 23 and 24 = Psalm 23; 24"]
  expect found("Jn 3:16, 18 tells us") == ["Jn 3:16, 18 = John 3:16, 18"]
  expect found("Mt 5, 1. 3 and 7") == ["Mt 5, 1. 3 and 7 = Matthew 5:1, 3, 7"]
}

test "a time after a name isn't a reference" {
  expect found(each("Is 10:30 am too early?", "St Mark 9.15am", "Luke 7-8 pm", "John 23rd")) == []
}

test "a verse isn't dropped for what follows it" {
  expect found("Ps 23:1, 4 January 10") == ["Ps 23:1, 4 = Psalm 23:1, 4"]
  expect found("Jn 3:1, 13 am Sonntag") == ["Jn 3:1, 13 = John 3:1, 13"]
  expect found("Ps 23:1, 2 John reads") == ["Ps 23:1, 2 {numbers_flag}"]
  expect found("Jn 3,16 am Sonntag") == ["Jn 3,16 = John 3:16"]
  expect found("Ps 23:1, 4 Am 5:14") == ["Ps 23:1, 4 = Psalm 23:1, 4", "Am 5:14 = Amos 5:14"]
}

test "a service's time isn't added to a reading, whatever the service is called" {
  typed = each("Lk 2:1-14, 10:30", "Lk 2:14 – 10.30", "Jn 3:16, 6:30", "Mk 1:1,\n18:30")
  expect found("{typed} Sung Mass") == ["{typed} {numbers_flag}"]
  expect sample_reader.rewrite("{typed} Sung Mass").text == "{typed} Sung Mass"
}

expect found("Lk 2:1-14 or 10:30 Sung Mass") == ["Lk 2:1-14 = Luke 2:1-14", "10:30 {numbers_flag}"]

test "a chapter and a verse that don't stand as a time would are still read" {
  (typed, rest, citation) = each(
    ("Lk 2:1-14; 10:30", "", "Luke 2:1-14; 10:30"),
    ("Lk 2:1-14; 10:30", "\nSung Mass", "Luke 2:1-14; 10:30"),
    ("Lk 2:1-14; 10:30", ". Then", "Luke 2:1-14; 10:30"),
    ("Lk 2:1-14; 10:27", " is read by Anne", "Luke 2:1-14; 10:27"),
    ("Lk 2:1; 10:30 and 33", " is read by Anne", "Luke 2:1; 10:30, 33"),
    ("Lk 9:51-10:15", " is read by Anne", "Luke 9:51-10:15"),
    ("Lk 9:51-\n10:15", " is read by Anne", "Luke 9:51-10:15"),
    ("Lk 9:51 to chapter 10:15", " is read by Anne", "Luke 9:51-10:15"),
    ("Lk 10:30", " is read by Anne", "Luke 10:30"),
  )
  expect found("{typed}{rest}") == ["{typed} = {citation}"]
}

test "a citation that would look like a time is left as typed" {
  rewritten = sample_reader.rewrite("Lk 2,1;10,30 is read")
  expect rewritten.text == "Lk 2,1;10,30 is read"
  expect rewritten.references[0].outcome == :flagged(:unsafe_to_rewrite)
}

test "the AM of a time isn't Amos" {
  expect found(each("Meet at 10 AM 7 January.", "Mass is at 9:30 AM. 5 servers are needed.")) == []
}

test "Amos is still read after a number that's no hour, or in small letters" {
  start = each("July 11 Am", "10 AM Am", "PS 85:9-10 AM", "10 AMOS", "10\nAM", "R1 AM", "AM")
  expect found("{start} 7:12-15").last()?.ends_with(" 7:12-15 = Amos 7:12-15") == true
}

test "the AM of a time isn't Amos, though no space stands before it" {
  notice = each(
    "Meet at 10:30AM 7 January",
    "Mass is at 9.30AM. 5 servers are needed.",
    "Masses: 8:00AM 9:15 and 11",
  )
  expect found(notice, with_thessalonians) == []
}

test "a reading beside such a time is still read" {
  (notice, rewritten) = each(
    ("Lk 2:1-14, 10:30AM 7 January", "Luke 2:1-14, 10:30AM 7 January"),
    ("10:30AM Am 7:12-15", "10:30AM Amos 7:12-15"),
    ("PS 85:9-10 AM 7:12-15", "Psalm 85:9-10 Amos 7:12-15"),
  )
  expect with_thessalonians.rewrite(notice).text == rewritten
  expect with_thessalonians.find(notice).all(reference => reference.outcome is :passage(_))
}

test "such a time stays as typed beside a flagged reference" {
  expect_flag("Mk 17:1", :no_such_chapter(17), ", 10:30AM 7 January")
}

test "an AM that's joined to a reference's own number is unreadable" {
  expect_flag("PS 85:9-10AM", :unreadable, " 7:12-15")
}

test "To is only a book if the table lists it" {
  var tobit = Book { name: "Tobit", aliases: ["Tb", "Tob"], chapter_lengths: List.filled(14, 18) }
  notice = "OPEN 9:00 {each("TO", "To", "To.", "To chapter")} 11:15"
  expect Reader.new(sample.books + [tobit]).find(notice) == []

  tobit.aliases.push("To")
  expect Reader.new(sample.books + [tobit]).rewrite(notice).text == "OPEN 9:00 Tobit 11:15"
}

test "only a quarter hour is a service's time, and one on the hour is no verse anyway" {
  expect_rewrite("Lk 2:1-14, 10:00 Mass", "Luke 2:1-14, 10:00 Mass")
  expect_flag("Lk 2:1-14, 10:00", :no_such_verse(10, 0), " Sung Mass")
  expect_rewrite("Lk 2:1-14, 10:20 Mass", "Luke 2:1-14; 10:20 Mass")
}

// These books' names start as the words of a time do.
const amos_and_tobit = reader_of([
  Book { name: "Amos", aliases: ["Am"], chapter_lengths: List.filled(30, 60) },
  Book { name: "Tobit", aliases: ["Tob"], chapter_lengths: List.filled(30, 60) },
])

test "a notice of only times has no reference" {
  (hour, minutes) = (each(1..=12), each("", ":00", ".30", ":59"))
  before = each("", "Mass at ", "(", "Time:", "8-", "8:15–", "8/", "Sunday 7\n")
  for unit in ["AM", "AM.", " AM", "\u{202f}AM", "  AM.", " am", " A.M.", " PM", ""] {
    for rest in ["7 January", "5 servers", "11:15", "TO 11:15", "To 12", "to 11:15"] {
      notice = "{before}{hour}{minutes}{unit} {rest}"
      expect (notice, amos_and_tobit.find(notice).size) == (notice, 0)
    }
  }
}

test "AM is Amos unless it follows an hour that's outside any reference" {
  (number, minutes, name) = (each(0..=24), each("", ":10", ".05"), each("", "Tob 1:1-"))
  notice = "{name}{number.zero_pad(each(1, 2))}{minutes} AM 7:12"
  has_amos = amos_and_tobit.find(notice).any(reference => notice[reference.start..] == "AM 7:12")
  expect has_amos == (name != "" or number is not 1..=12)
}

test "a space before AM makes no difference to whether it's Amos after hours and minutes" {
  clock = "{each(0..=24).zero_pad(each(1, 2))}{each(":10", ".05", ":5", ":100")}"
  expect amos_and_tobit.find("{clock}AM 7:12").map(reference => reference.outcome)
    == amos_and_tobit.find("{clock} AM 7:12").map(reference => reference.outcome)
}

test "the To of a range isn't taken for a book that the table lacks" {
  expect amos_and_tobit.rewrite("AMOS 1; 3 {each("TO", "To")} 5").text == "Amos 1; 3-5"
}

test "a reading is flagged just if it would end in a quarter hour before a word" {
  (hour, minutes) = (each(2, 9, 12, 13, 23, 24), each(14, 15, 16, 30, 45, 59))
  (mark, joint) = (each(":", "."), each(", ", "; ", " and ", " – ", " or ", ",\n"))
  (rest, has_word) = each(
    (" Evensong", true),
    ("\tvespers", true),
    (" Évangile", true),
    ("", false),
    (", Ann", false),
  )
  reading = "Esdras 1{mark}1{joint}{hour}{mark}{minutes}"

  last = long_chapters.find("{reading}{rest}").last() else panic("no reference")
  expect last.end == reading.size
  could_be_time = hour < 24 and minutes % 15 == 0 and has_word
  expect flag_of(last) == if could_be_time { some(Problem.ambiguous_numbers) } else { none }
}
