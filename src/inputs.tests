// Tries each route that reads one kind of value, with many ways of writing that value.
import error
import json
import keys
import unicode
import server/scenarios { Reply }
import ./crew { admin, new_part, new_position, new_telescope, with_server }

with scenarios, Keys, keys.KeyChecks = crew.test_keys()

// ## Names

const dashes: Str = "-\u{2010}\u{2011}\u{2012}\u{2013}\u{2014}\u{2015}\u{2212}"

// Each list has ways to type or paste one name. A person can tell any two lists apart.
fn spellings() -> List<List<Text>> {
  chars = List.filled_by(0xe1000, code => Char.of(u32(code))).filter_map(char => char)
  invisible = chars.filter(char => unicode.is_default_ignorable(char)).map(char => "{char}")
  [
    ["Nandu", "NANDU", "\u{ff2e}andu"],
    ["Ñandu", "ñandu", "N\u{303}andu", "n\u{303}andu"],
    ["Ñandú", "ÑANDÚ", "N\u{303}andu\u{301}", "Ñandu\u{200d}\u{301}"],
    ["5 \u{b5}m", "5 \u{3bc}m"],
    ["A-17", "\u{feff}A-17", "A-17 \u{200b}"] + forms(dashes, chars).map(dash => "A{dash}17"),
    ["B-1-2", "B\u{2011}1\u{2212}2"],
    ["B--1-2", "B\u{2014}\u{2013}1-2"],
    ["B_1_2", "b_1_2"],
    ["O1", "o1"],
    ["01", "\u{ff10}1"],
    ["ΟΔΟΣ"] + forms("Σσς", chars).map(sigma => "οδο{sigma}"),
    ["ΟΣ ΟΣΟΣ-1", "ος οσος-1", "οσ οςοσ\u{2013}1"],
    ["A 17", "A \u{200b} 17"] + chars.filter(char => char.is_space()).map(char => "A {char}17"),
    ["A17"] + invisible.chunks(97).map(some_of_them => "A{some_of_them.join("")}17"),
  ]
}

// Returns those of `chars` that are one of `plain`, or its wide, small, raised or bold form.
fn forms(plain: Str, chars: [Char]) -> List<Char> {
  wanted = plain.char_list().map(char => "{char}")
  chars.filter(char => wanted.has(unicode.nfkc("{char}")))
}

// Where a name can be given. The last three correct a record that's there already.
type Use = telescope | position | model | serial | new_name | new_model | new_serial

// Returns true if the name was accepted, and false if it's taken. Each `turn` is another number.
fn Use.accepts(self, name: Str, turn: Int) -> Bool {
  setup = json.object().put("accepts", ["pump"]).put("needs_calibration", false)
  reply = match self {
    :telescope => admin().post("/telescopes", with_name("name", name))
    :position => admin().post("/telescopes/1/positions", setup.put("name", name).finish())
    :model => admin().post("/parts", json.object().put("model", name).put("serial", "A").finish())
    :serial => admin().post("/parts", json.object().put("model", "P").put("serial", name).finish())
    :new_name =>
      admin().patch("/positions/{new_position(1, "{turn}", "pump")}", with_name("name", name))
    :new_model => admin().patch("/parts/{new_part("{turn}", "A")}", with_name("model", name))
    :new_serial => admin().patch("/parts/{new_part("P", "{turn}")}", with_name("serial", name))
  }

  expect reply.status() is 200 | 201 | 409
  reply.status() != 409
}

fn with_name(field: Str, name: Str) -> Text { json.object().put(field, name).finish() }

test "a name is taken exactly when it reads the same as another, however each was typed" {
  set_time_limit(2m)
  use = each(Use.all)
  with_server(() => {
    _ = new_telescope("Antu")
    var turn = 0
    for names in spellings() {
      for at, name in names {
        turn += 1
        expect use.accepts(name, turn) == (at == 0)
      }
    }
  })
}

test "a part is found by any serial number that reads the same as its own, and by no other" {
  with_server(() => {
    for (id, names) in spellings().map(names => (new_part("pump", names[1]), copy names)) {
      for name in names {
        expect crew.ids(admin().get("/parts?serial={name.percent_encode()}"), "items") == [id]
      }
    }
  })
}

// ## Times

type TimeField = due_at | valid_until

fn TimeField.enter(self, at: Str) -> Reply {
  if self == :valid_until { return crew.calibrate(1, until: at) }
  schedule = json.object().object("about", json.object().put("part_id", 1)).put("title", "Oil")
  admin().post("/schedules", schedule.put("every_days", 1).put("due_at", at).finish())
}

// Each has the same instant in UTC, or none if RFC 3339 has no year for that.
const times: List<(Text, Text?)> = [
  ("-000001-06-01T00:00:00Z", none),
  ("0000-01-01T00:59:59.999999+01:00", none),
  ("0000-01-01T01:00:00+01:00", "0000-01-01T00:00:00.000Z"),
  ("2028-02-29T22:00:00-03:00", "2028-03-01T01:00:00.000Z"),
  ("2028-02-29T22:00:00-0300", "2028-03-01T01:00:00.000Z"),
  ("2028-02-29T22:00:00-03", "2028-03-01T01:00:00.000Z"),
  ("9999-12-31T23:59:59+14:00", "9999-12-31T09:59:59.000Z"),
  ("9999-12-31T20:59:59.9999999-03:00", "9999-12-31T23:59:59.999999Z"),
  ("9999-12-31T21:00:00-03:00", none),
  ("9999-12-31T23:59:60Z", none),
  ("+010000-01-01T00:00:00Z", none),
]

test "a time is either shown in RFC 3339 as the same instant, or refused" {
  field = each(TimeField.all)
  with_server(() => {
    cooler = new_position(new_telescope("Antu"), "cooler", "pump")
    _ = crew.created(crew.swap_parts([crew.put_in(cooler, new_part("pump", "A"))]))
    for (sent, shown) in times {
      reply = field.enter(sent)
      has_expired = field == :valid_until and sent < "2027"
      if shown is some(in_utc) and not has_expired {
        expect reply.text_at(field.name) == in_utc
      } else {
        expect reply.status() == 400
      }
    }
  })
}

test "an `until` is from an instant to 168 hours ahead" {
  now = Moment.epoch()
  for ahead in [1us, 168h] { check_until(now + ahead, now) }
  for ahead in [0s, 168h + 1us] {
    expect check_until(now + ahead, now) fails error.Error { status: 400, .. }
  }
}
