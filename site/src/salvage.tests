const entries: List<Text> = [
  `"After You":{"plan":"10.walk","stars":3,"best":"70.walk"}`,
  `"Mind Your Pace":{"plan":"300.amble","stars":2,"best":"318.hurry"}`,
  `"Double Take":{"plan":"","stars":1}`,
]

fn saved_with(some_entries: [Text]) -> Text { `{"attempts":{` + some_entries.join(",") + "}}" }

fn is_kept(text: Str, entry: Str) -> Bool { json.encode(of(text).progress).contains(entry) }

test "sound text is read whole, with the entries of crossings that this version doesn't have" {
  text = saved_with(entries + [`"Tenth":{"plan":"1.walk-2.walk","stars":1}`])
  expect of(text).notice() is none and read_whole(text).map(read => json.encode(read)) == text
}

// The entry is generated, so this covers any field that's added to Attempt.
test "an entry with any of an attempt's fields is sound" (attempt: Attempt) {
  text = saved_with([`"Tenth":` + json.encode(attempt)])
  expect of(text).notice() is none and read_whole(text).map(read => json.encode(read)) == text
}

test "no character that's lost or changed in one entry changes another" {
  at = each(0..entries.size)
  for place in 0..entries[at].size {
    for put in ["", "\"", "\{", "\}", "[", ",", ":", "\\", "9", "x"] {
      var harmed = copy entries
      harmed[at] = "{entries[at][..place]}{put}{entries[at][place + 1..]}"
      for other, entry in entries { expect other == at or is_kept(saved_with(harmed), entry) }
    }
  }
}

test "text that's cut short keeps the entries before the cut, and isn't taken for whole" {
  whole = saved_with(entries)
  for size in 0..whole.size {
    text = whole.first_bytes(size)
    expect of(text).notice() is not none and read_whole(text) is none
    for entry in entries {
      if text.contains(entry) { expect is_kept(text, entry) }
    }
  }
}

test "damage outside the entries costs none of them, and the notice names no crossing" {
  text = saved_with(entries).replace("attempts", "attem")
  expect entries.all(entry => is_kept(text, entry))
  expect of(text).notice()
    == "Some of your saved progress couldn't be read. The rest has been kept."
}

// Unless the player is told, saving what was read gives back all that was there.
fn is_reported_or_all_read(text: Str) -> Bool {
  match read_whole(text) {
    some(read) => of(text).notice() is none and json.equals(json.encode(read), text)
    none => of(text).notice() is not none
  }
}

test "no character that's lost, changed or added anywhere costs anything unannounced" {
  whole = saved_with(entries)
  for place in 0..whole.size {
    for put in ["", "\"", "\{", "\}", "[", ",", ":", "\\", " ", "9", "x"] {
      for lost in 0..=1 {
        expect is_reported_or_all_read("{whole[..place]}{put}{whole[place + lost..]}")
      }
    }
  }
}

test "nor does a plan that has become null, or an entry that has strayed from the others" {
  expect is_reported_or_all_read(
    each(
      saved_with(entries).replace(`"10.walk"`, "null"),
      `{"attempts":{` + entries[0] + "\}," + entries[1] + "\}",
    )
  )
}

test "a field by any other name is damage to its own crossing, which loses nothing else" (
  name: Text,
  value: json.Sample,
  is_first: Bool,
) {
  if name is "plan" | "stars" | "best" { return }

  field = "{json.quote(name)}:{value.tree().json()}"
  var harmed = copy entries
  harmed[1] = if is_first {
    entries[1].replace("\{", "\{{field},")
  } else {
    entries[1].replace("\}", ",{field}\}")
  }

  text = saved_with(harmed)
  expect of(text).damaged == ["Mind Your Pace"] and read_whole(text) is none
  expect entries.all(entry => is_kept(text, entry))
}
